import vectors { vec3 }
import ./samples { box, flipped, glued, peak, random_model }

test "a corner is raised only if it's more than 1 mm from each page" {
  expect is_raised(vec3(0.0, 80.0, 1.01), :flat) and not is_raised(vec3(30.0, 80.0, 1.0), :flat)
  expect is_raised(vec3(1.01, 80.0, 1.01), :upright)
  expect not is_raised(vec3(1.0, 80.0, 30.0), :upright)
  expect not is_raised(vec3(30.0, 80.0, 1.0), :upright)
}

test "how far a piece sticks out is rounded up, past whichever edge" {
  expect millimeters_out(glued([box(0, :spine, 80, 60, 50)])) == 0
  expect millimeters_out(glued([box(0, :spine, 80, 60, 65)])) == 15

  // The tip falls 86.6 from the apex.
  expect millimeters_out(glued([peak(0, :spine, 86, 100)])) == 1
  expect millimeters_out(glued([flipped(peak(0, :spine, 80, 100))])) == 7

  // B's apex is 8.66 from the spine, and its tip falls back by half its height.
  expect millimeters_out(glued([
    peak(0, :spine, 100, 60),
    peak(1, :on(0, :base_foot), 10, 40, width: 12),
  ])) == 12
}

test "how far pieces stick out is the farthest past any one edge" (seed: u32, on: CardSize) {
  model = random_model(seed, on: on)
  var farthest = 0.0
  for piece in model.pieces {
    for at in piece.base_half.outline + piece.cover_half.outline {
      for past in [-at.x, -at.y, at.x - F64(on.width), at.y - F64(on.length)] {
        farthest = max(farthest, past)
      }
    }
  }

  expect F64(millimeters_out(model)) == farthest.round_to(6).ceil()
  expect (millimeters_out(model) == 0) == panels_sticking_out(model).is_empty()
}

test "a piece can stick out past the spine" {
  // B's apex is 8.66 from the spine, and its tip falls back by half its height.
  under = peak(0, :spine, 100, 60)
  expect panels_sticking_out(glued([under, peak(1, :on(0, :base_foot), 10, 17, width: 12)])) == []
  expect panels_sticking_out(glued([under, peak(1, :on(0, :base_foot), 10, 18, width: 12)]))
    == [4, 5]
}

test "the nearest tip is found" {
  tips = [vec3(0.0, 0.0, 0.0), vec3(3.0, 4.0, 10.0), vec3(0.0, 0.0, 30.0)]
  found = nearest(tips, vec3(0.0, 0.0, 10.0))
  expect found?.piece == 1 and found?.distance == 5.0
  expect nearest([], vec3(0.0, 0.0, 10.0)) is none
}
