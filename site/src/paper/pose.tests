import ./card_size { CardSize }
import ./samples { box, glued, peak, random_model }
import ./support { Support }

fn tips(supports: [Support], degrees: F64) -> List<(F64, F64, F64)> {
  model = glued(supports)
  Pose(model, degrees)
    .tips(model)
    .map(tip => (tip.x.round_to(2), tip.y.round_to(2), tip.z.round_to(2)))
}

test "a pleat makes a step in a card that's open at a right angle" {
  expect tips([box(0, :spine, 80, 20, 50)], 90.0) == [(20.0, 80.0, 50.0)]
  expect tips([box(0, :spine, 80, 20, 50)], 60.0) == [(45.0, 80.0, 43.3)]
  expect tips([box(0, :spine, 80, 20, 50)], 0.0) == [(70.0, 80.0, 0.0)]
}

test "a V-fold stands on a flat card, and leans by its rise" {
  expect tips([peak(0, :spine, 100, 50)], 180.0) == [(0.0, 100.0, 50.0)]
  expect tips([peak(0, :spine, 100, 50).turned(:rise, 30)], 180.0) == [(0.0, 75.0, 43.3)]
}

test "motion passes up through three layers" {
  stairs = [
    box(0, :spine, 80, 40, 30, width: 60),
    box(1, :on(0, :cover_foot), 20, 25, 20),
    box(2, :on(1, :base_foot), 15, 10, 12, width: 20),
  ]
  expect tips(stairs, 90.0) == [(40.0, 80.0, 30.0), (25.0, 70.0, 50.0), (35.0, 70.0, 42.0)]
}

test "panels stay rigid and edges stay joined, in any design at any angle" (
  seed: u32,
  turn: u16,
  on: CardSize,
) {
  model = random_model(seed, if seed % 8 == 0 { 16 } else { 6 }, on: on)
  for degrees in [0.0, 0.25, 90.0, 179.75, 180.0, F64(turn % 18000) / 100.0] {
    frames = Pose(model, degrees).frames
    for panel, frame in frames {
      for a in model.outline(panel) {
        b = model.outline(panel)[0]
        expect (frame.place(a) - frame.place(b)).length().is_near((a - b).length(), 1e-6)
      }
    }

    // This goes by the outlines that are drawn, and not by the creases.
    for i, piece in model.pieces {
      (lower, upper) = (frames[2 * i + 2], frames[2 * i + 3])
      for corner in piece.base_half.outline[..2] {
        expect (lower.place(corner) - frames[piece.base_half.host].place(corner)).length() < 1e-6
      }

      for corner in piece.cover_half.outline[..2] {
        expect (upper.place(corner) - frames[piece.cover_half.host].place(corner)).length() < 1e-6
      }

      ridge_end = piece.base_half.outline[piece.base_half.outline.size - 1]
      other_end = piece.cover_half.outline[piece.cover_half.outline.size - 1]
      expect (lower.place(ridge_end) - upper.place(other_end)).length() < 1e-6
    }
  }
}

test "paper that has come apart is noticed" {
  model = glued([box(0, :spine, 80, 20, 50)])
  var frames = Pose(model, 90.0).frames
  frames[3] = Pose(model, 90.25).frames[3]
  expect not holds_together(model, frames)
}

test "the random designs have several layers, and can fill a card" {
  model = random_model(1)
  expect [0, 1, 2, 3, 4, 5].any(n => random_model(u32(n * 8), 16).pieces.size == 16)
  expect model.pieces.size == 6 and model.pieces.count(piece => piece.base_half.host > 3) >= 1
}
