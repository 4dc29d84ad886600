// Mirrors a support, and all that stands on it, onto the other foot of the one that it stands on.
import ./card_size { CardSize }
import ./design { Design }
import ./model { Misfit, misfit }
import ./support { Dial, Fold, Id, Seat, Sizes, Support, max_supports }

// Why no twin was added. `original` is the support whose twin couldn't be glued.
pub type Refusal = not_on_a_foot | too_many | unglued(original: Id, why: Misfit)

pub fn can_mirror(support: Support) -> Bool { support.seat is :on(_, :base_foot | :cover_foot) }

// The design with the twins glued last.
pub fn mirrored(design: Design, size: CardSize, chosen: Support) -> Design fails Refusal {
  spec count = design.supports.size
  spec wanted = family(design, chosen.id)

  // No piece that's already there is changed, and the card can still be glued.
  claim if succeeds { result.supports[..count] == design.supports }
  claim if succeeds { misfit(result, size) is none }

  // Every original has its twin, in order, and nothing else is added.
  claim if succeeds {
    are_twins(wanted, free_letters(design), result.supports[count..])
  }

  // It's refused only for these three reasons.
  claim (fails :not_on_a_foot) == (chosen.seat is :spine | :on(_, :inside))
  claim (fails :too_many) == (can_mirror(chosen) and count + wanted.size > 16)
  claim if fails :unglued(_, _) {
    misfit(with_twins(design, wanted, free_letters(design)), size) is not none
  }

  if not can_mirror(chosen) { fail Refusal.not_on_a_foot }
  originals = family(design, chosen.id)
  if design.supports.size + originals.size > max_supports { fail Refusal.too_many }

  letters = free_letters(design)
  whole = with_twins(design, originals, letters)
  why = misfit(whole, size) else return whole
  at = letters.find(why.id()) else panic("a piece that was already there can't be glued")
  fail Refusal.unglued(originals[at].id, why)
}

fn with_twins(design: Design, originals: [Support], letters: [Id]) -> Design {
  proved require every j in 0..letters.size {
    every i in 0..j { letters[i] < letters[j] }
  }

  proved require every id in letters { not design.supports.any(support => support.id == id) }
  proved require every original in originals { design.supports.has(original) }
  proved require is_in_order(originals)

  spec count = design.supports.size
  claim result.supports[..count] == design.supports
  claim are_twins(originals, letters, result.supports[count..])

  var whole = design
  for at in 0..originals.size {
    invariant whole.supports.size == count + at and whole.supports[..count] == design.supports
    invariant every i in 0..at {
      added = whole.supports[count + i]
      letters.get(i) == added.id
        and has_mirrored_settings(originals[i], added)
        and has_mirrored_seat(originals, letters, originals[i], added)
    }

    _ = whole.add(twin(originals, letters, at))
  }

  whole
}

// A support and all that stands on it, at any depth, in the order in which they're glued.
fn family(design: Design, id: Id) -> List<Support> {
  claim result == design.supports.filter(support => result.has(support))
  claim every support in design.supports {
    result.has(support)
      == (support.id == id or result.any(under => support.seat.owner() == under.id))
  }

  claim is_in_order(result)

  rest = design.without(id)
  design.supports.filter(support => rest.find(support.id) is none)
}

fn free_letters(design: Design) -> List<Id> {
  claim every j in 0..result.size {
    every i in 0..j { result[i] < result[j] }
  }

  claim every id: Id {
    result.has(id) == not design.supports.any(support => support.id == id)
  }

  var free = List<Id>()
  for id in 0..max_supports {
    invariant every other: Id {
      free.has(other) == (other < id and design.find(other) is none)
    }

    if design.find(id) is none { free.push(id) }
  }

  free
}

// Each original's twin takes the letter at the same place in `letters`.
fn twin(originals: [Support], letters: [Id], at: Int) -> Support {
  original = originals[at]
  :on(owner, fold) = original.seat else panic("a piece on the spine has no twin")
  host = if originals.find_where(it => it.id == owner) is some(i) { letters[i] } else { owner }
  sizes = original.sizes
  Support {
    ..original,
    id: letters[at],
    seat: :on(host, opposite(fold)),
    is_flipped: original.is_flipped != (original.cut.kind == :pleat),
    sizes: Sizes { ..sizes, base_side: sizes.cover_side, cover_side: sizes.base_side },
  }
}

table opposite(fold: Fold) -> Fold {
  :base_foot  => :cover_foot
  :cover_foot => :base_foot
  :inside     => :inside
}

// No two share a letter, and none stands on itself or on a later one.
spec fn is_in_order(supports: [Support]) -> Bool {
  every j in 0..supports.size {
    every i in 0..=j {
      supports[i].seat.owner() != supports[j].id and (i == j or supports[i].id != supports[j].id)
    }
  }
}

// This says again what `twin` works out, so that a slip in it shows.
spec fn are_twins(originals: [Support], letters: [Id], twins: [Support]) -> Bool {
  twins.size == originals.size and every i, original in originals {
    letters.get(i) == twins[i].id
      and has_mirrored_settings(original, twins[i])
      and has_mirrored_seat(originals, letters, original, twins[i])
  }
}

spec fn has_mirrored_settings(original: Support, twin: Support) -> Bool {
  twin.cut == original.cut
    and twin.color == original.color
    and (twin.is_flipped == original.is_flipped) == (original.cut.kind == :v_fold)
    and twin.sizes.base_side == original.sizes.cover_side
    and twin.sizes.cover_side == original.sizes.base_side
    and every dial: Dial {
      dial is :base_side | :cover_side or twin.sizes.get(dial) == original.sizes.get(dial)
    }
}

// A twin stands on the twin of what its original stands on, or on the same piece if that has none.
spec fn has_mirrored_seat(
  originals: [Support],
  letters: [Id],
  original: Support,
  twin: Support,
) -> Bool {
  :on(owner, fold) = original.seat else return false
  :on(twins_owner, twins_fold) = twin.seat else return false
  (fold, twins_fold) is (:base_foot, :cover_foot) | (:cover_foot, :base_foot) | (:inside, :inside)
    and (twins_owner == owner or originals.any(it => it.id == owner))
    and every i, other in originals { other.id != owner or letters.get(i) == twins_owner }
}
