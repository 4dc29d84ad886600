// Finds paper that gets through other paper at a crease, though each panel only touches. Two V
// shapes that meet mustn't cross. Where arms lie on each other, that settles which one is on top,
// and it has to be the same one wherever those two panels meet.
import math { pi }
import ../frame { Frame, Place }
import ./kinds { Collision }
import ./seam { Leaf, Meeting }

// Which way round two panels lie on each other. Up is the way of the first one's normal.
data Order { first: Int, second: Int, is_second_up: Bool }

// An order that two panels have to be in, or there would be this collision.
data Need { order: Order, collision: Collision }

// Where two V shapes lie one in the other, the order of one pair of arms gives that of the other.
data Nesting { given: Order, then: Order }

pub fn tangles(meetings: [Meeting], frames: [Frame]) -> List<Collision> {
  var found = List<Collision>(), needs = List<Need>(), nestings = List<Nesting>()
  for meeting in meetings {
    (axis, ours, theirs) = (meeting.axis, meeting.ours, meeting.theirs)
    pairings = both_ways(ours).flat_map(us => both_ways(theirs).map(them => (us, them)))
    flat = pairings.filter(((us, them)) => us.0.lies_on(them.0))
    if flat.is_empty() and is_crossed(meeting) { found.push(tangle_at(meeting, ours.1, theirs.1)) }

    // A panel has no order with itself.
    if flat.any(((us, them)) => us.0.panel == them.0.panel) { continue }
    for ((a, b), (c, d)) in flat {
      inside = ahead(a, c, axis, frames)
      if b.lies_on(d) {
        then = ahead(d, b, axis, frames)
        nestings.push(Nesting { given: inside, then })
        nestings.push(Nesting { given: inside.reversed(), then: then.reversed() })
      } else {
        order = if turn(a, b, axis) < turn(a, d, axis) { inside } else { inside.reversed() }
        needs.push(Need { order, collision: tangle_at(meeting, b, d) })
      }
    }
  }

  found + clashes(followed(needs, nestings))
}

fn both_ways(leaves: (Leaf, Leaf)) -> List<(Leaf, Leaf)> { [leaves, (leaves.1, leaves.0)] }

// The angle from one arm round to another, which is less than a whole turn.
fn turn(from: Leaf, to: Leaf, axis: Place) -> F64 {
  axis.cross(from.way).dot(to.way).atan2(from.way.dot(to.way)).floor_mod(2.0 * pi)
}

// Whether just one of their arms is between ours.
fn is_crossed(meeting: Meeting) -> Bool {
  ((a, b), (c, d), axis) = (meeting.ours, meeting.theirs, meeting.axis)
  (turn(a, c, axis) < turn(a, b, axis)) != (turn(a, d, axis) < turn(a, b, axis))
}

fn tangle_at(meeting: Meeting, a: Leaf, b: Leaf) -> Collision {
  Collision.along(meeting.span, :tangle, a.panel, b.panel)
}

// The order in which `leaf` is a hair further round the axis than the one that it lies on.
fn ahead(leaf: Leaf, other: Leaf, axis: Place, frames: [Frame]) -> Order {
  (first, second) = (min(leaf.panel, other.panel), max(leaf.panel, other.panel))
  is_leaf_up = axis.cross(leaf.way).dot(frames[first].normal()) > 0.0
  Order { first, second, is_second_up: is_leaf_up == (leaf.panel == second) }
}

fn Order.reversed(self) -> Order { Order { ..self, is_second_up: not @is_second_up } }

// The needs, with all that follow from them.
fn followed(take needs: List<Need>, nestings: [Nesting]) -> List<Need> {
  var all = needs, next = 0
  while next < all.size {
    need = copy all[next]
    for nesting in nestings {
      if nesting.given == need.order and not all.any(it => it.order == nesting.then) {
        all.push(Need { ..need, order: nesting.then })
      }
    }

    next += 1
  }

  all
}

// Of two needs that can't both be met, the one between the later panels is said to fail. So a piece
// that stands through a lining hits the lining, and the lining doesn't hit the page.
fn clashes(needs: [Need]) -> List<Collision> {
  var found = List<Collision>()
  for need in needs {
    panels = (need.collision.first, need.collision.second)
    is_overruled = needs.any(other => {
      other.order == need.order.reversed()
        and (other.collision.first, other.collision.second) <= panels
    })

    if is_overruled and not found.has(need.collision) { found.push(need.collision) }
  }

  found
}
