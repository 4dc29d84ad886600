// Where the numbers are written on a pattern.
import ./flat { Point, middle }
import ./pattern { Pattern }

// The middle of a number, and the size of its type in millimeters.
pub data Label { spot: Point, size: F64 = 4.0 }

// A label for each of the pattern's marks, in their order.
pub data Numbering { places: List<Label>, tabs: List<Label> }

// A place on the back has its number off center, since there may be one on the front as well.
pub fn Numbering.of(pattern: Pattern) -> Numbering {
  places = pattern.places.map(place => {
    center = middle(place.outline)
    Label { spot: if place.is_on_back { center.mix(middle(place.outline[..2]), 0.65) } else { center } }
  })

  Numbering { places, tabs: pattern.tabs.map(tab => Label { spot: middle(tab.outline) }) }
}
