// The box round a panel, which tells quickly that two panels are nowhere near each other.
import ../frame { Place }

// Boxes that are closer than this, in millimeters, may only seem apart because of rounding.
const margin = 1e-6

pub data Bounds { low: Place, high: Place }

pub type Direction = right | left | back | forward | up | down

pub fn Bounds.of(corners: [Place]) -> Bounds {
  var low = corners[0], high = corners[0]
  for corner in corners {
    if corner.x < low.x { low.x = corner.x } else if corner.x > high.x { high.x = corner.x }
    if corner.y < low.y { low.y = corner.y } else if corner.y > high.y { high.y = corner.y }
    if corner.z < low.z { low.z = corner.z } else if corner.z > high.z { high.z = corner.z }
  }

  Bounds { low, high }
}

pub fn Bounds.joined(self, other: Bounds) -> Bounds {
  Bounds { low: @low.min(other.low), high: @high.max(other.high) }
}

// A direction in which the other box lies wholly beyond this one, if there is one.
pub fn Bounds.gap_to(self, other: Bounds) -> Direction? {
  if other.low.y - @high.y > margin { return :back }
  if @low.y - other.high.y > margin { return :forward }
  if other.low.x - @high.x > margin { return :right }
  if @low.x - other.high.x > margin { return :left }
  if other.low.z - @high.z > margin { return :up }
  if @low.z - other.high.z > margin { return :down }
  none
}
