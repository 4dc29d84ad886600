// Stretches of a line in space.
import ../frame { Place }

// A shorter cut than this is put down to rounding.
const graze = 1e-4

// Where an edge of a panel meets a line, and how far along the line that is.
pub data End { edge: Int, at: Place, along: F64 }

// A stretch of a line.
pub data Span { from: End, to: End }

// The stretch of a line between two places, which are on no edge in particular.
pub fn Span.between(a: Place, b: Place, way: Place) -> Span {
  (one, other) =
    (End { edge: 0, at: a, along: a.dot(way) }, End { edge: 0, at: b, along: b.dot(way) })
  if one.along < other.along {
    Span { from: one, to: other }
  } else {
    Span { from: other, to: one }
  }
}

pub fn Span.is_graze(self) -> Bool { @to.along - @from.along <= graze }

pub fn shared(these: [Span], those: [Span]) -> List<Span> {
  var both = List<Span>()
  for a in these {
    for b in those {
      from = if a.from.along > b.from.along { a.from } else { b.from }
      to = if a.to.along < b.to.along { a.to } else { b.to }
      if from.along < to.along { both.push(Span { from, to }) }
    }
  }

  both
}
