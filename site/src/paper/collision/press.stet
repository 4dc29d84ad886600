// Finds panels that meet face to face and go on through each other. They never cut, and they touch
// for only an instant, so what shows it is that they've changed sides.
import ../flat { Line, Point, counterclockwise, edges }
import ../frame { Frame }
import ../model { Model }
import ../pose { Pose }
import ./kinds { Collision }
import ./plate { Plate, plates_of }
import ./span { Span, shared }

// A pull tells no two angles apart that are closer than this many degrees.
pub const moment = 0.001

// No paper moves this many millimeters in a moment.
const max_travel = 1.0

// A smaller height than this, in millimeters, may have its sign by rounding.
const rounding = 1e-9

// Panels that overlap by less than this, in millimeters, are side by side.
const inset = 0.001

// The panels in one pose.
data Still { frames: [Frame], plates: [Plate] }

// The edges of each patch where two panels went through each other a moment ago. If they lay flat
// on each other then, what counts is the side that they came from.
pub fn presses(model: Model, degrees: F64, frames: [Frame], plates: [Plate]) -> List<Collision> {
  now = Still { frames, plates }
  var found = List<Collision>(), pairs = barely_apart(plates), back = moment
  while not pairs.is_empty() and back < degrees {
    pose = Pose(model, degrees - back)
    earlier = plates_of(model, pose.frames)
    before = Still { frames: pose.frames, plates: earlier }
    for (a, b) in pairs {
      found.append(pressed_edges(model, before, now, a, b))
      found.append(pressed_edges(model, before, now, b, a))
    }

    if not found.is_empty() { break }
    pairs.retain(((a, b)) => earlier[a].lies_in(earlier[b]) or earlier[b].lies_in(earlier[a]))
    back *= 2.0
  }

  found
}

// The panels that are nearly in one plane, but not quite.
fn barely_apart(plates: [Plate]) -> List<(Int, Int)> {
  var pairs = List<(Int, Int)>()
  for second, b in plates {
    for first, a in plates[..second] {
      is_near = a.corners.all(corner => b.distance_to(corner) < max_travel)
      if is_near and not a.is_level_with(b) { pairs.push((first, second)) }
    }
  }

  pairs
}

// The stretches just inside one panel's edges that faced the other both times, from opposite sides.
fn pressed_edges(model: Model, before: Still, now: Still, one: Int, other: Int) -> List<Collision> {
  outline = model.outline(one)
  if not outline.any(corner => changes_sides(before, now, one, corner, other)) { return [] }

  (was, frame) = (before.frames[one], now.frames[one])
  var found = List<Collision>()
  for edge in edges(counterclockwise(outline)) {
    line = Line.through(edge.from, edge.to)
    (from, way) = (frame.place(edge.from + line.out * inset), frame.direction(line.along))
    whole = Span.between(from, frame.place(edge.to + line.out * inset), way)
    own = shared([whole], now.plates[one].spans_along(from, way))
    for span in shared(own, now.plates[other].spans_along(from, way)) {
      middle = line.at((span.from.along + span.to.along) / 2.0 - whole.from.along, inset)
      is_through = changes_sides(before, now, one, middle, other)
        and before.plates[other].faces(was.place(middle), was.direction(line.along))
      if is_through and not span.is_graze() {
        found.push(Collision.along(span, :press, one, other))
      }
    }
  }

  found
}

// Whether a point of one panel has crossed the other's plane.
fn changes_sides(before: Still, now: Still, one: Int, point: Point, other: Int) -> Bool {
  from = before.plates[other].height_of(before.frames[one].place(point))
  to = now.plates[other].height_of(now.frames[one].place(point))
  min(from, to) < -rounding and max(from, to) > rounding
}
