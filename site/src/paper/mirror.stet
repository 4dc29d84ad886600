// Mirrors a support, and all that stands on it, onto the other foot of the one that it stands on.
import ./card_size { CardSize }
import ./design { Design }
import ./fitting { misfit }
import ./model { Misfit }
import ./support { Fold, Id, Seat, Sizes, Support, max_supports }

// Why no twin was added. `original` is the support whose twin couldn't be glued.
pub type Refusal = not_on_a_foot | too_many | unglued(original: Id, why: Misfit)

pub fn can_mirror(support: Support) -> Bool { support.seat is :on(_, :base_foot | :cover_foot) }

// The design with the twins glued last.
pub fn mirrored(design: Design, size: CardSize, chosen: Support) -> Design fails Refusal {
  if not can_mirror(chosen) { fail Refusal.not_on_a_foot }
  originals = family(design, chosen.id)
  if design.supports.size + originals.size > max_supports { fail Refusal.too_many }

  letters = free_letters(design)
  twins = List.filled_by(originals.size, i => twin(originals, letters, i))
  whole = Design.of(design.supports + twins)
  why = misfit(whole, size) else return whole
  at = letters.find(why.id()) else panic("a piece that was already there can't be glued")
  fail Refusal.unglued(originals[at].id, why)
}

// A support and all that stands on it, at any depth, in the order in which they're glued.
fn family(design: Design, id: Id) -> List<Support> {
  rest = design.without(id)
  design.supports.filter(support => rest.find(support.id) is none)
}

fn free_letters(design: Design) -> List<Id> {
  var free = List<Id>()
  for id in 0..max_supports {
    if design.find(id) is none { free.push(id) }
  }

  free
}

// Each original's twin takes the letter at the same place in `letters`.
fn twin(originals: [Support], letters: [Id], at: Int) -> Support {
  original = originals[at]
  :on(owner, fold) = original.seat else panic("a piece on the spine has no twin")
  host = if originals.find_where(it => it.id == owner) is some(i) { letters[i] } else { owner }
  sizes = original.sizes
  Support {
    ..original,
    id: letters[at],
    seat: :on(host, opposite(fold)),
    is_flipped: original.is_flipped != (original.cut.kind == :pleat),
    sizes: Sizes { ..sizes, base_side: sizes.cover_side, cover_side: sizes.base_side },
  }
}

table opposite(fold: Fold) -> Fold {
  :base_foot  => :cover_foot
  :cover_foot => :base_foot
  :inside     => :inside
}
