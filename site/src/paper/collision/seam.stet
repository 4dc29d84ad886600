// Finds the places where a crease runs along other paper. Seen end on, each is two V shapes with
// one corner, though a panel's V is a straight line.
import ../flat { edges }
import ../frame { Frame, Place }
import ../model { Model, spine }
import ../piece { Crease }
import ./plate { Plate }
import ./span { Span, shared }

// Lines that are this close, in millimeters, are the same line.
const same_line = 1e-9

// Arms that are this close, in radians, lie on each other. It's far more than `same_line`, or
// layers that merely come close in a card that's all but shut would seem to cross.
const same_way = 1e-6

// One arm of a V: a panel, and the way that its paper goes from the corner.
pub data Leaf { panel: Int, way: Place }

pub fn Leaf.lies_on(self, other: Leaf) -> Bool { (@way - other.way).length() <= same_way }

// Two V shapes that share a stretch of a line. In each, the later panel comes second.
pub data Meeting { axis: Place, span: Span, ours: (Leaf, Leaf), theirs: (Leaf, Leaf) }

// A crease, as it lies in space.
data Seam { crease: Crease, from: Place, to: Place, axis: Place, leaves: (Leaf, Leaf) }

pub fn meetings(model: Model, frames: [Frame], plates: [Plate]) -> List<Meeting> {
  var found = List<Meeting>()
  open = seams(model, frames).filter(seam => not seam.leaves.0.lies_on(seam.leaves.1))
  for i, seam in open {
    (axis, ours) = (seam.axis, seam.leaves)
    for panel, plate in plates {
      if panel == ours.0.panel or panel == ours.1.panel { continue }
      if plate.distance_to(seam.from) > same_line or plate.distance_to(seam.to) > same_line {
        continue
      }

      across = axis.cross(frames[panel].normal())
      theirs = (Leaf { panel, way: across }, Leaf { panel, way: -across })
      for span in shared(seam.spans(model, frames, axis), plate.spans_along(seam.from, axis)) {
        found.push(Meeting { axis, span, ours, theirs })
      }
    }

    for other in open[..i] {
      if not seam.is_in_line_with(other.from) or not seam.is_in_line_with(other.to) { continue }
      for span in shared(seam.spans(model, frames, axis), other.spans(model, frames, axis)) {
        found.push(Meeting { axis, span, ours, theirs: other.leaves })
      }
    }
  }

  found.filter(meeting => not meeting.span.is_graze())
}

fn seams(model: Model, frames: [Frame]) -> List<Seam> {
  var found: List<Seam> = [Seam(frames, spine(model.size))]
  for index, piece in model.pieces {
    found.push(Seam(frames, piece.crease(:base_foot, index), is_foot: true))
    found.push(Seam(frames, piece.crease(:cover_foot, index), is_foot: true))
    found.push(Seam(frames, piece.crease(:inside, index)))
  }

  found
}

// At a foot, the earlier panel may end at the glue line, but it does have paper under the tab.
fn Seam.new(frames: [Frame], crease: Crease, is_foot: Bool = false) -> Seam {
  (earlier, later) = (min(crease.below, crease.above), max(crease.below, crease.above))
  (frame, ends, out) = (frames[later], crease.segment(), crease.line.out)
  Seam {
    crease,
    from: frame.place(ends.from),
    to: frame.place(ends.to),
    axis: frame.direction(crease.line.along),
    leaves: (
      Leaf { panel: earlier, way: frames[earlier].direction(if is_foot { -out } else { out }) },
      Leaf { panel: later, way: frame.direction(out) },
    ),
  }
}

fn Seam.is_in_line_with(self, place: Place) -> Bool {
  (place - @from).cross(@axis).length() <= same_line
}

// Where the two panels are joined. A ridge is broken wherever a trim is cut across it.
fn Seam.spans(self, model: Model, frames: [Frame], axis: Place) -> List<Span> {
  panel = @leaves.1.panel
  edges(model.outline(panel))
    .filter(edge => edge.lies_on(@crease.line))
    .map(edge => Span.between(frames[panel].place(edge.from), frames[panel].place(edge.to), axis))
}
