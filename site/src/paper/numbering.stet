// Where the numbers are written on a pattern. Places can be back to back, or narrower than their
// numbers, so a number slides along its place to keep clear of the others. If that isn't enough,
// it's written smaller.
import ./flat { Point, middle }
import ./pattern { Pattern }

// These are in millimeters, and the digits are those of the full size.
const full_size = 4.0
const digit_width = 2.3
const digit_height = 3.0

// A number that has room to grow by this much gains nothing by moving.
const ample = 1.6

// How far along its place a number may be written, with the best first.
const stops = [0.5, 0.4, 0.6, 0.3, 0.7, 0.2, 0.8, 0.1, 0.9]

// The middle of a number, and the size of its type in millimeters.
pub data Label { spot: Point, size: F64 }

// A label for each of the pattern's marks, in their order.
pub data Numbering { places: List<Label>, tabs: List<Label> }

data Numeral { digits: Int, sheet: Size, spot: Point }

pub fn Numbering.of(pattern: Pattern) -> Numbering {
  var numerals = (pattern.places + pattern.tabs).map(mark => Numeral {
    digits: "{mark.number}".size,
    sheet: pattern.parts[mark.panel].placement.sheet,
    spot: middle(mark.outline),
  })

  // A number that was hemmed in may have room once its neighbors have moved.
  for _ in 0..3 {
    for i, place in pattern.places { numerals[i].spot = roomiest(numerals, i, place.outline) }
  }

  labels = List.filled_by(numerals.size, i => Label {
    spot: numerals[i].spot,
    size: full_size * min(room(numerals, i, numerals[i].spot), 1.0),
  })

  Numbering { places: labels[..pattern.places.size], tabs: labels[pattern.places.size..] }
}

// A place's first two corners are at one end of it, and the other two at the other.
fn roomiest(numerals: [Numeral], index: Int, place: [Point]) -> Point {
  var best = middle(place), most = 0.0
  for stop in stops {
    spot = middle(place[..2]).mix(middle(place[2..]), stop)
    there = room(numerals, index, spot)
    if there > most { (best, most) = (spot, there) }
  }

  best
}

// How many times their full size the numbers could be before this one, at `spot`, touched another.
fn room(numerals: [Numeral], index: Int, spot: Point) -> F64 {
  var least = ample
  for i, other in numerals {
    if i == index or other.sheet != numerals[index].sheet { continue }
    apart = spot - other.spot
    width = digit_width * F64(numerals[index].digits + other.digits) / 2.0
    least = min(least, max(apart.x.abs() / width, apart.y.abs() / digit_height))
  }

  least
}
