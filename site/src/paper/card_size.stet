// The size of each of a card's two pages, and so of the closed card, in millimeters.
import vectors { vec2 }
import ./flat { Point, Polygon, rectangle }

pub const min_width = 60
pub const max_width = 150
pub const min_length = 80
pub const max_length = 210

pub type Width = Int where min_width <= it <= max_width
pub type Length = Int where min_length <= it <= max_length

// The width is from the spine to the edge, and the length is along the spine.
pub data CardSize { width: Width, length: Length }

// The size of the cards that come with the page, and of a new one.
pub const standard = CardSize { width: 110, length: 160 }

// The usual sizes of card blanks.
pub table Preset | label: Str | size: CardSize {
  a6             | "A6"       | CardSize { width: 105, length: 148 }
  us_a2          | "US A2"    | CardSize { width: 108, length: 140 }
  five_by_seven  | "5 × 7 in" | CardSize { width: 127, length: 178 }
  a5             | "A5"       | CardSize { width: 148, length: 210 }
  square         | "Square"   | CardSize { width: 150, length: 150 }
}

pub fn CardSize.page(self) -> Polygon { rectangle(0.0, 0.0, F64(@width), F64(@length)) }

// How many times as wide and as long this is as the standard size.
pub fn CardSize.stretch(self) -> Point {
  vec2(F64(@width) / F64(standard.width), F64(@length) / F64(standard.length))
}
