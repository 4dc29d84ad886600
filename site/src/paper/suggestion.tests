import ../designs { castle }
import ./card_size { CardSize, standard }
import ./goal { Goal }
import ./samples { bridge, glued, random_model }
import ./trial { Trial }

test "the first suggestion for any cut works on either card" {
  (cut, opening) = (each(Cut.all), each(Opening.all))
  first = suggest(Model(standard), opening, plain_support(0, :spine, cut)) else panic("no room")
  model = glued([first])
  expect Trial(model, Goal { opening }).is_success()
  expect Pose(model, F64(opening.degrees)).tips(model)[0].z > 20.0
}

test "a suggestion can always be glued" (seed: u32, pick: u8, cut: Cut, on: CardSize) {
  var model = random_model(seed, 3, on: on)
  seat = model.seats()[Int(pick) % model.seats().size]
  if suggest(model, :flat, plain_support(9, seat, cut)) is some(found) {
    expect model.glue(found) succeeds
  }
}

// Each piece of a random model shows that there was room for one, whatever its settings are.
test "wherever some piece can be glued, one of its kind is suggested" (seed: u32, on: CardSize) {
  set_time_limit(120s)
  var model = Model(on)
  for piece in random_model(seed, on: on).pieces {
    known = piece.support
    found = suggest(model, :flat, plain_support(known.id, known.seat, known.cut))
    expect found?.id == known.id and found?.seat == known.seat and found?.cut == known.cut
    model.glue(known)
  }
}

test "Castle still rises with whatever has to be squeezed onto it" {
  set_time_limit(120s)
  model = glued(castle().supports)
  var count = 0
  for seat in model.seats() {
    for cut in [Cut.rampart, :wall] {
      plain = plain_support(9, seat, cut)
      crease = model.crease(seat) else panic("it has no crease")
      if usual_sizes(plain, crease).any(it => try_piece(model, it) is not none) { continue }
      found = suggest(model, :flat, plain) else continue
      expect Trial(with_piece(model, found), Goal { opening: :flat }).is_success()
      count += 1
    }
  }

  expect count == 16
}

test "a usual size that can be glued is kept, even if a squeezed one would do better" {
  (seat, cut, sizes) = each(
    (Seat.spine, Cut.rampart, [146, 10, 10, 18, 19, 5]),
    (Seat.on(0, :base_foot), Cut.wall, [26, 62, 62, 0, 35, 35]),
    (Seat.on(5, :inside), Cut.rampart, [33, 24, 24, 0, 44, 5]),
  )
  found =
    suggest(glued(castle().supports), :flat, plain_support(9, seat, cut)) else panic("no room")
  expect Dial.all.map(dial => found.sizes.get(dial)) == sizes
}

test "a suggestion doesn't meet a roof face to face, when another would do" {
  [under, low, high] = bridge(at: each(70, 80)) else { panic("a bridge has three pieces") }
  found = suggest(glued([under, high]), :flat, low) else panic("no room")
  expect Trial(glued([under, high, found]), Goal { opening: :flat }).is_success()
}

test "the first suggestion works on the smallest and the largest cards too" {
  (cut, opening) = (each(Cut.all), each(Opening.all))
  on = CardSize { width: each(60, 150), length: each(80, 210) }
  first = suggest(Model(on), opening, plain_support(0, :spine, cut)) else panic("no room")
  expect Trial(glued([first], on: on), Goal { opening }).is_success()
}
