// A plate is a panel as it lies in space, in one pose.
import ../frame { Frame, Place }
import ../model { Model }
import ./bounds { Bounds }
import ./span { End, Span, shared }

// A point that's nearer than this to a plane, in millimeters, lies on it.
const touching = 1e-6

pub type Plate {
  pub readonly corners: List<Place>,
  pub readonly normal: Place,
  pub readonly bounds: Bounds,
  level: F64,
}

pub fn plates_of(model: Model, frames: [Frame]) -> List<Plate> {
  List.filled_by(frames.size, panel => {
    frame = frames[panel]
    corners = model.outline(panel).map(point => frame.place(point))
    normal = frame.normal()
    Plate { corners, normal, level: normal.dot(frame.origin), bounds: Bounds.of(corners) }
  })
}

// The sides of a plane that a plate has paper on.
pub type Sides { is_above: Bool, is_below: Bool }

pub fn Plate.sides_of(self, other: Plate) -> Sides {
  var sides = Sides { is_above: false, is_below: false }
  for corner in @corners {
    height = other.height_of(corner)
    if height > touching { sides.is_above = true }
    if height < -touching { sides.is_below = true }
  }

  sides
}

pub fn Sides.joined(self, other: Sides) -> Sides {
  Sides { is_above: @is_above or other.is_above, is_below: @is_below or other.is_below }
}

pub fn Sides.are_both(self) -> Bool { @is_above and @is_below }

pub fn Plate.height_of(self, place: Place) -> F64 { @normal.dot(place) - @level }
pub fn Plate.distance_to(self, place: Place) -> F64 { @height_of(place).abs() }

// Whether all of this plate is in the other's plane.
pub fn Plate.lies_in(self, other: Plate) -> Bool {
  @corners.all(corner => other.distance_to(corner) <= touching)
}

pub fn Plate.is_level_with(self, other: Plate) -> Bool { @lies_in(other) and other.lies_in(self) }

// Whether this plate has paper straight above or below a place. `way` is any that runs along it.
pub fn Plate.faces(self, place: Place, way: Place) -> Bool {
  @spans_along(place, way).any(span => span.from.along < place.dot(way) < span.to.along)
}

// Where a line in this plate's plane has its paper on both sides.
pub fn Plate.spans_along(self, origin: Place, way: Place) -> List<Span> {
  across = way.cross(@normal)
  @spans_through(across, across.dot(origin), way)
}

// Where this plate goes right through the other's plane. `way` runs along both.
pub fn Plate.spans_across(self, other: Plate, way: Place) -> List<Span> {
  @spans_through(other.normal, other.level, way)
}

// Where this plate goes right through a plane. Cutting just above it and just below it leaves out
// any edge that only rests on it.
fn Plate.spans_through(self, normal: Place, level: F64, way: Place) -> List<Span> {
  shared(@cut(normal, level + touching, way), @cut(normal, level - touching, way))
}

fn Plate.cut(self, normal: Place, level: F64, way: Place) -> List<Span> {
  var ends = List<End>()
  for edge, from in @corners {
    to = @corners[(edge + 1) % @corners.size]
    (a, b) = (normal.dot(from) - level, normal.dot(to) - level)
    if (a >= 0.0) != (b >= 0.0) {
      at = from.mix(to, a / (a - b))
      ends.push(End { edge, at, along: at.dot(way) })
    }
  }

  // Along the line, the outline's crossings lead into the paper and out of it by turns.
  ends.sort_with((a, b) => a.along < b.along)
  List.filled_by(ends.size / 2, i => Span { from: ends[2 * i], to: ends[2 * i + 1] })
}
