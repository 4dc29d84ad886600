// A design is the supports on a card, in the order in which they're glued.
import json { Json }
import ./support { Id, Seat, Support, max_supports }

pub type Design { pub readonly supports: List<Support> }
  // No two supports share a letter, and each straddles a crease that was there before it.
  // allow(slow-guard): there are only 16 letters, so a longer list fails by its 17th support.
  claim every i in 0..@supports.size { can_follow(@supports[..i], @supports[i]) }

pub Design is Json

fn has_crease(supports: [Support], seat: Seat) -> Bool {
  match seat {
    :spine => true
    :on(id, _) => supports.any(other => other.id == id)
  }
}

fn can_follow(earlier: [Support], next: Support) -> Bool {
  has_crease(earlier, next.seat) and not earlier.any(other => other.id == next.id)
}

pub fn Design.new() -> Design { Design { supports: [] } }

// Leaves out any support whose letter is taken or whose crease is missing.
pub fn Design.of(supports: [Support]) -> Design {
  claim every kept in result.supports { supports.has(kept) }
  claim if every i in 0..supports.size { can_follow(supports[..i], supports[i]) } {
    result.supports == supports
  }

  var design = Design()
  for next in supports { _ = design.add(next) }
  design
}

pub fn Design.find(self, id: Id) -> Support? { @supports.first_where(other => other.id == id) }

// The first letter that's free, or none if the card is full.
pub fn Design.free_id(self) -> Id? {
  for id in 0..max_supports {
    if @find(id) is none { return id }
  }

  none
}

pub fn Design.add(edit self, next: Support) -> Bool {
  claim result == can_follow(old @supports, next)
  claim @supports == if result { old @supports + [next] } else { old @supports }

  if not can_follow(@supports, next) { return false }
  @supports.push(next)
  true
}

// Replaces the support that has the same letter and seat, if there is one.
pub fn Design.replace(edit self, changed: Support) {
  claim @supports.size == old @supports.size
  claim every i, was in old @supports {
    @supports[i] == if was.id == changed.id and was.seat == changed.seat { changed } else { was }
  }

  at = @supports.find_where(other => other.id == changed.id and other.seat == changed.seat)
    else return
  @supports[at] = changed
}

// Peels off a support, along with all that stands on its creases.
pub fn Design.without(self, id: Id) -> Design {
  claim every kept in result.supports { kept.id != id and @supports.has(kept) }
  claim every other in @supports {
    if other.id != id and has_crease(result.supports, other.seat) { result.supports.has(other) }
  }

  var rest = Design()
  for other in @supports {
    if other.id != id { _ = rest.add(other) }
  }

  rest
}
