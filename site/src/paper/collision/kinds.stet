// The ways in which two panels collide. Paper has no thickness here, so panels that only touch, or
// lie flat against each other, don't collide unless they're tangled at a crease.
import ../frame { Place }
import ./span { Span }

pub type Kind =
  | cut     // One goes through the other at an angle.
  | tangle  // One gets through the other at a crease, though they only touch.
  | press   // They met face to face a moment ago, and have changed sides.

// Two panels, with the earlier one first, and a stretch of a line along which they collide.
pub data Collision { kind: Kind, first: Int, second: Int, from: Place, to: Place }

pub fn Collision.along(span: Span, kind: Kind, one: Int, other: Int) -> Collision {
  (first, second) = (min(one, other), max(one, other))
  Collision { kind, first, second, from: span.from.at, to: span.to.at }
}
