// SVG has no depth buffer, so panels are drawn from back to front. Where no such order exists, a
// panel is split along another's plane, as in a binary space partition.
import vectors { vec2 }
import ../paper/flat { Line, Point, Polygon, Segment, clip, middle }
import ../paper/frame { Frame, Place }
import ../paper/model { Model }
import ../paper/panels { base, cover, other_half }

const touching = 1e-7

// The far part of a split panel is drawn this much too large, so that no seam shows.
const bleed = 0.3

// The part of a panel that's on the `out` side of all its bounds.
pub data Fragment { panel: Int, outline: Polygon, bounds: List<Line> = [] }

pub fn Fragment.trim(self, polygon: [Point]) -> Polygon {
  var kept: Polygon = polygon
  for bound in @bounds { kept = clip(kept, bound) }
  kept
}

pub fn Fragment.trim_segment(self, segment: Segment) -> Segment? {
  var kept = segment
  for bound in @bounds { kept = try kept.clip(bound) }
  kept
}

pub fn back_to_front(model: Model, frames: [Frame], eye: Place) -> List<Fragment> {
  whole = List.filled_by(frames.size, panel => Fragment { panel, outline: model.outline(panel) })
  var ordered = List<Fragment>()
  partition(whole, model, frames, eye, edit ordered)
  ordered
}

fn partition(
  fragments: [Fragment],
  model: Model,
  frames: [Frame],
  eye: Place,
  edit ordered: List<Fragment>,
) {
  divider = fragments.first() else return
  plane = frames[divider.panel]
  toward_eye = plane.normal() * F64(1).copysign(plane.normal().dot(eye - plane.origin))

  var far = List<Fragment>(), near = List<Fragment>()
  for fragment in fragments[1..] {
    // Over the fragment's own paper, the height above the plane is a linear function.
    frame = frames[fragment.panel]
    slope = vec2(toward_eye.dot(frame.x), toward_eye.dot(frame.y))
    level = toward_eye.dot(frame.origin - plane.origin)
    is_near = fragment.outline.all(corner => slope.dot(corner) + level > -touching)
    is_far = fragment.outline.all(corner => slope.dot(corner) + level < touching)
    if is_near and is_far {
      leans = toward_eye.dot(way_off(model, frames, fragment.panel, divider.panel))
      if leans < -touching { far.push(fragment) } else { near.push(fragment) }
    } else if is_near {
      near.push(fragment)
    } else if is_far {
      far.push(fragment)
    } else {
      out = slope.normalize_or_zero()
      line = Line { origin: out * (-level / slope.length()), along: out.perpendicular(), out }
      near.push(fragment.beyond(line, 0.0))
      far.push(fragment.beyond(Line { ..line, out: -out }, bleed))
    }
  }

  partition(far, model, frames, eye, edit ordered)
  ordered.push(divider)
  partition(near, model, frames, eye, edit ordered)
}

// A way that leads out of `under`, on the side where `panel` lies flat on it. That's the inside of
// a page, and otherwise the side that the other half of the panel's piece is on.
fn way_off(model: Model, frames: [Frame], panel: Int, under: Int) -> Place {
  if under == base { return frames[base].normal() }
  if under == cover { return -frames[cover].normal() }
  other = other_half(panel)
  frames[other].place(middle(model.outline(other))) - frames[under].origin
}

fn Fragment.beyond(self, line: Line, margin: F64) -> Fragment {
  bound = Line { ..line, origin: line.at(0.0, -margin) }
  Fragment { panel: @panel, outline: clip(@outline, line), bounds: @bounds + [bound] }
}
