import vectors { vec3 }
import ./card_size { CardSize }
import ./samples { box, clipped_tip, flipped, glued, lined_up_pleats, peak, random_model }
import ./support { Cut, Support }

const step_goal = Goal { opening: :upright, targets: [vec3(20.0, 80.0, 50.0)] }

test "a design succeeds when its tip is within 5 mm of the target" {
  expect Trial(glued([box(0, :spine, 85, 20, 50)]), step_goal).is_success()
  expect not Trial(glued([box(0, :spine, 85, 21, 50)]), step_goal).is_success()
}

test "every target has to be reached, and an empty card is no success" {
  two = Goal { ..step_goal, targets: step_goal.targets + [vec3(20.0, 20.0, 50.0)] }
  expect not Trial(glued([box(0, :spine, 80, 20, 50)]), two).is_success()
  expect Trial(glued([box(0, :spine, 80, 20, 50), box(1, :spine, 20, 20, 50)]), two).is_success()
  expect not Trial(glued([]), Goal { opening: :flat }).is_success()
}

test "a design fails if anything sticks out of the closed card" {
  free = Goal { opening: :upright }
  expect Trial(glued([box(0, :spine, 80, 60, 50)]), free).is_success()
  expect not Trial(glued([box(0, :spine, 80, 60, 51)]), free).is_success()
  expect panels_sticking_out(glued([box(0, :spine, 80, 60, 51)])) == [2, 3]

  // This one's tip falls 86.6 toward the near end.
  expect panels_sticking_out(glued([peak(0, :spine, 87, 100)])) == []
  expect panels_sticking_out(glued([peak(0, :spine, 86, 100)])) == [2, 3]
}

test "a design fails if it sticks out of either end" {
  // The tip falls 86.6 from the apex, which is 87 and then 86 from that end.
  (is_flipped, inside, outside) = each((false, 87, 86), (true, 73, 74))
  (hidden, showing) = (peak(0, :spine, inside, 100), peak(0, :spine, outside, 100))
  free = Goal { opening: :flat }
  expect Trial(glued([Support { ..hidden, is_flipped }]), free).is_success()
  expect not Trial(glued([Support { ..showing, is_flipped }]), free).is_success()
  expect panels_sticking_out(glued([Support { ..showing, is_flipped }])) == [2, 3]
}

test "it's the card's own size that a piece has to hide in" {
  (step, free) = (box(0, :spine, 40, 50, 50), Goal { opening: :upright })
  expect Trial(glued([step], on: CardSize { width: 100, length: 80 }), free).is_success()
  expect not Trial(glued([step], on: CardSize { width: 99, length: 210 }), free).is_success()

  // This one's tip falls 86.6 toward the far end.
  hill = flipped(peak(0, :spine, 100, 100))
  expect panels_sticking_out(glued([hill], on: CardSize { width: 60, length: 187 })) == []
  expect panels_sticking_out(glued([hill], on: CardSize { width: 150, length: 186 })) == [2, 3]
}

// How far the open card's highest corner is from the nearer page, going by the pages' own frames.
fn height(model: Model, opening: Opening) -> F64 {
  frames = Pose(model, F64(opening.degrees)).frames
  var highest = 0.0
  for panel in 2..model.panel_count() {
    for corner in model.outline(panel) {
      place = frames[panel].place(corner)
      gaps = frames[..2].map(page => (place - page.origin).dot(page.normal()).abs())
      highest = max(highest, min(gaps[0], gaps[1]))
    }
  }

  highest
}

test "a pleat on a flat card succeeds only with slack, whatever its sides and its cut" {
  (base, cover, cut) = (each(8, 24, 51), each(9, 24, 50), each(Cut.block, :rampart, :house))
  (taut, free) = (Support { ..box(0, :spine, 80, base, cover), cut }, Goal { opening: :flat })
  expect not Trial(glued([taut]), free).is_success()
  expect Trial(glued([taut.turned(:rise, 1)]), free).is_success()
}

test "a design that opens and hides succeeds just when something stands up" (seed: u32) {
  model = if seed % 2 == 0 { glued(lined_up_pleats(seed, 2)) } else { random_model(seed, 2) }
  for opening in Opening.all {
    trial = Trial(model, Goal { opening })
    if trial.jam is none and panels_sticking_out(model).is_empty() {
      expect trial.is_success() == (height(model, opening) > 1.0)
    }
  }
}

test "crossed steps jam at once, and can't be pulled further" {
  trial = Trial(glued([box(0, :spine, 80, 20, 50), box(1, :spine, 80, 40, 20)]), step_goal)
  expect trial.jam == Jam { step: 1, degrees: 0.25 }
  expect trial.pulled_to(360) == 1 and trial.pulled_to(0) == 0
  expect not trial.is_success()
}

test "a card opens no further than its goal" {
  expect Trial(glued([box(0, :spine, 80, 20, 50)]), step_goal).pulled_to(720) == 360
}

test "a jam can come partway, and stops the card there" {
  // The two peaks fall apart when the card is shut, and lean into each other as it opens.
  near = peak(0, :spine, 40, 60).turned(:rise, -40)
  far = flipped(peak(1, :spine, 100, 60)).turned(:rise, -40)
  trial = Trial(glued([near.turned(:width, 20), far.turned(:width, 20)]), Goal { opening: :flat })

  // By hand, the ridges meet halfway when cos(angle / 2) = (sin 40° / 2 - 1/4) / (3/4), at 169.07°.
  expect trial.jam == Jam { step: 677, degrees: 169.25 }
  expect trial.pulled_to(720) == 677 and trial.pulled_to(676) == 676
}

test "a collision that's over before the next step jams the card too" {
  model = glued(clipped_tip())
  expect is_clear(model, 141.5) and is_clear(model, 141.75)

  trial = Trial(model, Goal { opening: :flat })
  expect trial.pulled_to(720) == 567 and not trial.is_success()
  expect 141.51 < trial.angle_at(567) < 141.63 and trial.angle_at(566) == 141.5
}

// These came from trying 180,000 designs at every hundredth of a degree. In the first, one barb of
// a fir leaves as the next arrives, and in the second a corner goes in and comes back the same way.
test "the briefest collisions that are known are found" {
  (seed, size, step) = each(
    (54474, 2, 715),
    (28976, 4, 684),
    (5260, 3, 584),
    (5844, 2, 532),
    (46207, 3, 674),
    (76961, 4, 426),
    (98083, 3, 635),
    (116718, 2, 485),
    (122942, 4, 600),
    (173056, 3, 355),
  )
  model = random_model(u32(seed), size)
  expect is_clear(model, degrees(step - 1)) and is_clear(model, degrees(step))
  expect Trial(model, Goal { opening: :flat }).jam?.step == step
}

test "a collision that begins in the last step is still there when the card is flat" {
  (seed, size) = each((28288, 3), (32129, 4))
  model = random_model(u32(seed), size)
  expect is_clear(model, 179.75)
  expect Trial(model, Goal { opening: :flat }).jam == Jam { step: 720, degrees: 180.0 }
}

test "a pull passes no collision that a finer look would find" (seed: u32, offset: u8) {
  model = random_model(seed, 3)
  trial = Trial(model, Goal { opening: :flat })
  for step in 1..trial.pulled_to(720) {
    expect is_clear(model, degrees(step) - F64(offset) / 1024.0)
  }
}

// The second piece hangs inside the first, with its lower half flat on the base.
test "a piece can't stand on a page through paper that lies flat there" {
  lining = box(1, :on(0, :inside), 30, 40, 40, width: 60)
  gabled = Support { ..lining, cut: :house }.turned(:cover_side, 10).turned(:height, 6)
  (flat, standing) =
    each((lining, box(2, :spine, 80, 20, 20)), (gabled, box(2, :spine, 80, 27, 10)))
  (outer, free) = (box(0, :spine, 80, 40, 40, width: 60), Goal { opening: :upright })
  expect Trial(glued([outer, flat]), free).is_success()
  expect Trial(glued([outer, flat, standing]), free).jam == Jam { step: 1, degrees: 0.25 }
}

// The second piece's glue lines are on the pages, and its slack takes it out through them.
test "a piece can't go through a page at its own glue line" {
  bulging = box(1, :on(0, :inside), 30, 40, 40, width: 60).turned(:rise, 10)
  model = glued([box(0, :spine, 80, 40, 40, width: 60), bulging])
  expect Trial(model, Goal { opening: :upright }).jam == Jam { step: 1, degrees: 0.25 }
}
