// Finds the panels that pass through each other. Paper has no thickness here, so panels that only
// touch, or lie flat against each other, don't collide.
import ./frame { Frame, Place }
import ./model { Model }

// A point that's nearer than this to a plane, in millimeters, lies on it.
const touching = 1e-6

// A shorter cut than this is put down to rounding.
const graze = 1e-4

// Two panels, and a stretch of the line along which they cut each other.
pub data Crossing { first: Int, second: Int, from: Place, to: Place }

data Sheet { corners: List<Place>, normal: Place, level: F64 }

// A stretch of a line, with how far along the line each of its ends is.
data Span { start: F64, end: F64, from: Place, to: Place }

pub fn crossings(model: Model, frames: [Frame]) -> List<Crossing> {
  sheets = List.filled_by(frames.size, panel => {
    frame = frames[panel]
    corners = model.outline(panel).map(point => frame.place(point))
    Sheet { corners, normal: frame.normal(), level: frame.normal().dot(frame.origin) }
  })

  var found = List<Crossing>()
  for second, b in sheets {
    for first, a in sheets[..second] {
      if not (a.reaches_through(b) and b.reaches_through(a)) { continue }
      way = a.normal.cross(b.normal).normalize_or_zero()
      for span in shared(a.spans_through(b, way), b.spans_through(a, way)) {
        if span.end - span.start > graze {
          found.push(Crossing { first, second, from: span.from, to: span.to })
        }
      }
    }
  }

  found
}

// Whether this sheet has paper on both sides of the other's plane.
fn Sheet.reaches_through(self, other: Sheet) -> Bool {
  var is_above = false, is_below = false
  for corner in @corners {
    height = other.normal.dot(corner) - other.level
    if height > touching { is_above = true }
    if height < -touching { is_below = true }
  }

  is_above and is_below
}

// Where this sheet goes right through the other's plane. Cutting just above it and just below it
// leaves out any edge that only rests on it.
fn Sheet.spans_through(self, other: Sheet, way: Place) -> List<Span> {
  shared(
    @cut(other.normal, other.level + touching, way),
    @cut(other.normal, other.level - touching, way),
  )
}

fn Sheet.cut(self, normal: Place, level: F64, way: Place) -> List<Span> {
  var ends = List<Place>()
  for i, from in @corners {
    to = @corners[(i + 1) % @corners.size]
    (a, b) = (normal.dot(from) - level, normal.dot(to) - level)
    if (a >= 0.0) != (b >= 0.0) { ends.push(from.mix(to, a / (a - b))) }
  }

  // Along the line, the outline's crossings lead into the paper and out of it by turns.
  ends.sort_with((a, b) => a.dot(way) < b.dot(way))
  List.filled_by(ends.size / 2, i => {
    (from, to) = (ends[2 * i], ends[2 * i + 1])
    Span { start: from.dot(way), end: to.dot(way), from, to }
  })
}

fn shared(these: [Span], those: [Span]) -> List<Span> {
  var both = List<Span>()
  for a in these {
    for b in those {
      later = if a.start > b.start { a } else { b }
      sooner = if a.end < b.end { a } else { b }
      if later.start < sooner.end {
        both.push(Span { start: later.start, end: sooner.end, from: later.from, to: sooner.to })
      }
    }
  }

  both
}
