// A support is one piece of paper, folded down its middle and glued across a crease. In the closed
// card one half lies nearer the base and the other nearer the cover, which gives them their names.
import json { Json }
import ./card_size { max_length }

pub const max_supports = 16

pub type Id = Int where 0 <= it < max_supports

pub table Kind | label: Str {
  pleat        | "Box pleat"
  v_fold       | "V-fold"
}

// The silhouette that a support is cut to.
pub table Cut | kind: Kind | label: Str {
  block       | :pleat     | "Block"
  rampart     | :pleat     | "Rampart"
  house       | :pleat     | "House"
  wall        | :v_fold    | "Wall"
  tower       | :v_fold    | "Tower"
  peak        | :v_fold    | "Peak"
  fir         | :v_fold    | "Fir"
}

pub type Color = sand | slate | lilac | sky | moss | gold

// The three creases that a support adds to the card.
pub table Fold | label: Str {
  base_foot    | "base-side foot"
  cover_foot   | "cover-side foot"
  inside       | "inside fold"
}

// The crease that a support straddles.
pub type Seat = spine | on(id: Id, fold: Fold)

pub fn Seat.owner(self) -> Id? {
  if self is :on(id, _) { id } else { none }
}

pub type Dial = position | base_side | cover_side | rise | width | height

// Lengths are in millimeters. A V-fold's sides and rise are angles, in degrees.
pub table limits(kind: Kind, dial: Dial) -> (Int, Int) {
  _       | :position                 => (0, max_length)
  :pleat  | :base_side or :cover_side => (8, 80)
  :pleat  | :rise                     => (0, 30)
  :pleat  | :width                    => (12, 150)
  :pleat  | :height                   => (3, 30)
  :v_fold | :base_side or :cover_side => (20, 80)
  :v_fold | :rise                     => (-70, 70)
  :v_fold | :width                    => (12, 80)
  :v_fold | :height                   => (15, 120)
}

fn allows(kind: Kind, dial: Dial, value: Int) -> Bool {
  (low, high) = limits(kind, dial)
  low <= value <= high
}

pub data Sizes {
  position: Int,   // How far along the crease a pleat's middle or a V-fold's apex is.
  base_side: Int,  // The distance or the angle from the crease to each glue line.
  cover_side: Int,
  rise: Int = 0,  // A pleat's extra paper, or how far a V-fold leans from upright.
  width: Int,     // The length of each glue line.
  height: Int,    // A V-fold's ridge, or the trim that stands above a pleat's.
}

pub fn Sizes.get(self, dial: Dial) -> Int {
  match dial {
    :position => @position
    :base_side => @base_side
    :cover_side => @cover_side
    :rise => @rise
    :width => @width
    :height => @height
  }
}

fn Sizes.set(edit self, dial: Dial, value: Int) {
  match dial {
    :position => @position = value
    :base_side => @base_side = value
    :cover_side => @cover_side = value
    :rise => @rise = value
    :width => @width = value
    :height => @height = value
  }
}

fn Sizes.suit(self, kind: Kind) -> Bool {
  allows(kind, :position, @position)
    and allows(kind, :base_side, @base_side)
    and allows(kind, :cover_side, @cover_side)
    and allows(kind, :rise, @rise)
    and allows(kind, :width, @width)
    and allows(kind, :height, @height)
}

pub data Support {
  id: Id,
  seat: Seat,
  cut: Cut,
  color: Color = :sand,
  is_flipped: Bool = false,  // A V-fold points the other way, or a pleat's other half is its front.
  sizes: Sizes,
} where sizes.suit(cut.kind)

pub Support is Json

// I and O are left out, since they'd be read as words or numbers.
pub fn letter(id: Id) -> Text { "{Char("ABCDEFGHJKLMNPQR"[id])}" }

// The same support with one dial turned as near to `value` as its limits allow.
pub fn Support.turned(self, dial: Dial, value: Int) -> Support {
  claim result.id == @id and result.seat == @seat and result.cut == @cut
  claim if allows(@cut.kind, dial, value) { result.sizes.get(dial) == value }
  claim every other: Dial {
    other == dial or result.sizes.get(other) == @sizes.get(other)
  }

  (low, high) = limits(@cut.kind, dial)
  var sizes = @sizes
  sizes.set(dial, value.clamp(low, high))
  Support { ..self, sizes }
}
