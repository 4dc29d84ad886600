// Finds all the room that there is for a new support on a crease.
//
// Only the narrowest support needs trying, since its tabs lie within those of any wider one. A tab
// doesn't depend on the cut, the rise, the height or the other half's side, so each side is tried
// alone.
import ./card_size { max_length }
import ./model { Model }
import ./piece { Crease, Piece, straddles }
import ./support { Support, limits }

// A support that can be glued once it's given any of these base sides and any of these cover sides.
pub data Spot { support: Support, base_sides: List<Int>, cover_sides: List<Int> }

pub fn spots(model: Model, crease: Crease, plain: Support) -> List<Spot> {
  narrow = plain.turned(:width, limits(plain.cut.kind, :width).0)
  var found = List<Spot>()
  for position in 0..=max_length {
    placed = narrow.turned(:position, position)
    if not straddles(placed, crease) { continue }

    // Flipping a pleat doesn't move its tabs.
    for is_flipped in [false, true] {
      if is_flipped and plain.cut.kind == :pleat { continue }
      if spot(model, crease, Support { ..placed, is_flipped }) is some(free) { found.push(free) }
    }
  }

  found
}

fn spot(model: Model, crease: Crease, support: Support) -> Spot? {
  (low, high) = limits(support.cut.kind, :base_side)
  var base_sides = List<Int>(), cover_sides = List<Int>()
  for side in low..=high {
    piece = Piece(support.turned(:base_side, side).turned(:cover_side, side), crease)
    if model.has_room_for(piece.base_half) { base_sides.push(side) }
    if model.has_room_for(piece.cover_half) { cover_sides.push(side) }
  }

  if base_sides.is_empty() or cover_sides.is_empty() { return none }
  Spot { support, base_sides, cover_sides }
}
