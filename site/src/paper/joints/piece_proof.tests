import ../card_size { CardSize }
import ../model { spine }
import ./pose_proof { is_well_cut }
import ../samples { peak, random_model }

test "a V-fold is cut as the proofs suppose, at every one of its angles" {
  set_time_limit(120s)
  (base_side, length) = (each(20..=80), each(160, 210))
  crease = spine(CardSize { width: 150, length })
  for cover_side in 20..=80 {
    for rise in -70..=70 {
      support = peak(0, :spine, length, 120, width: 80, sides: base_side)
        .turned(:cover_side, cover_side)
        .turned(:rise, rise)
      claim is_cut_for(Piece(Support { ..support, is_flipped: rise % 2 == 0 }, crease), crease.line)
    }
  }
}

test "every piece within 500 mm is cut as the proofs suppose" (seed: u32, on: CardSize) {
  model = random_model(seed, if seed % 8 == 0 { 16 } else { 6 }, on: on)
  for piece in model.pieces {
    corners = piece.base_half.outline + piece.cover_half.outline
    if corners.any(corner => corner.max_abs_component() > 499.0) { continue }
    claim is_well_cut(model, piece)
  }
}
