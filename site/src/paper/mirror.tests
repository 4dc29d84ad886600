import ../designs { castle, gatehouse }
import ./card_size { Preset, standard }
import ./model { Model }
import ./pose { Pose }
import ./samples { box, flipped, glued, peak, random_model }
import ./support { Dial }

fn mirror(design: Design, id: Id, on: CardSize = standard) -> Design fails Refusal {
  mirrored(design, on, design.find(id) else panic("there's no such piece"))
}

fn with_dials(plain: Support, dials: [Int]) -> Support {
  var support = plain
  for i, value in dials { support = support.turned(Dial.all[i], value) }
  support
}

test "either of the gatehouse's houses is the other's twin" {
  [wall, left, right] = gatehouse().supports else panic("the gatehouse has three pieces")
  expect mirror(Design.of([wall, left]), 1) == gatehouse()
  expect mirror(Design.of([wall, right]), 2).supports == [wall, right, left]
}

test "twins are glued last, and take the first free letters" {
  rest = castle().without(2)
  expect mirror(rest, 1).supports == rest.supports + [castle().supports[2], castle().supports[4]]
}

test "a V-fold's twin points the same way, and an inside fold stays an inside fold" {
  wall = Support { ..peak(0, :spine, 100, 70, width: 80), cut: :wall }
  hill = with_dials(peak(1, :on(0, :base_foot), 0, 40), [55, 50, 45, -10, 30, 40])
  step = box(2, :on(1, :inside), 20, 8, 10, width: 12)
  whole = mirror(Design.of([wall, hill, step]), 1, on: Preset.a5.size)
  expect whole.supports[3..] == [
    with_dials(peak(3, :on(0, :cover_foot), 0, 40), [55, 45, 50, -10, 30, 40]),
    flipped(box(4, :on(3, :inside), 20, 10, 8, width: 12)),
  ]

  model = Model.of(whole, Preset.a5.size)
  tips = Pose(model, 180.0).tips(model)[1..].map(tip => (tip.x.round(), tip.z.round()))
  expect tips == [(43.0, 24.0), (59.0, 18.0), (-43.0, 24.0), (-59.0, 18.0)]
}

test "a piece on the spine or an inside fold has no twin" {
  design = Design.of([box(0, :spine, 80, 30, 30), box(1, :on(0, :inside), 15, 10, 10)])
  expect mirror(design, each(0, 1)) fails Refusal.not_on_a_foot
}

test "a twin isn't moved or shrunk to fit" {
  expect mirror(castle(), 1) fails Refusal.unglued(1, :tabs_overlap(9, 2))

  // A's base half is 50 mm long, and its cover half only 20.
  lopsided = Design.of([box(0, :spine, 80, 20, 50), box(1, :on(0, :base_foot), 15, 20, 30)])
  expect mirror(lopsided, 1) fails Refusal.unglued(1, :off_paper(2))
}

test "if a later twin has no room, the first isn't added either" {
  // C is glued to the base 40 + 15 + 20 mm from the spine, which on the cover is where D is.
  tower = [
    box(0, :spine, 80, 40, 40),
    box(1, :on(0, :base_foot), 15, 15, 30),
    box(2, :on(1, :base_foot), 15, 20, 10),
  ]
  over = box(3, :spine, 80, 10, 75)
  expect mirror(Design.of(tower + [over]), 1) fails Refusal.unglued(2, :tabs_overlap(5, 3))
  expect mirror(Design.of(tower[..2] + [over]), 1) succeeds
}

// README.md's rules for Mirror, a piece at a time. It's none if the letters run out.
fn plainly_mirrored(design: Design, chosen: Support) -> Design? {
  var whole = design, twin_of = Map<Id, Id>()
  for original in design.supports {
    :on(owner, fold) = original.seat else continue
    host = if original == chosen { owner } else { twin_of.get(owner) else continue }
    var twin = original
      .turned(:base_side, original.sizes.cover_side)
      .turned(:cover_side, original.sizes.base_side)
    twin.id = try whole.free_id()
    twin.seat = :on(host, [Fold.cover_foot, :base_foot, :inside][Int(fold)])
    if twin.cut.kind == :pleat { twin.is_flipped = not twin.is_flipped }
    twin_of[original.id] = twin.id
    expect whole.add(twin)
  }

  whole
}

// The same design, with its letters out of order and with gaps between them.
fn relettered(model: Model, shift: u8) -> Design {
  letters = List.filled_by(max_supports, id => Id((7 * id + shift) % max_supports))
  Design.of(model.pieces.map(piece => {
    was = piece.support
    seat: Seat = if was.seat is :on(owner, fold) { :on(letters[owner], fold) } else { :spine }
    Support { ..was, id: letters[was.id], seat }
  }))
}

test "Mirror agrees with a plainer method" (seed: u32, shift: u8, on: CardSize) {
  design = relettered(random_model(seed, 3 + shift % 14, on: on), shift)
  for chosen in design.supports.filter(can_mirror) {
    match plainly_mirrored(design, chosen) {
      none => expect mirrored(design, on, chosen) fails Refusal.too_many
      some(whole) => match misfit(whole, on) {
        none => expect mirrored(design, on, chosen) == whole
        some(_) => expect mirrored(design, on, chosen) fails Refusal.unglued(_, _)
      }
    }
  }
}

// This knows nothing of settings, and looks only at where the paper ends up.
test "on an even piece across the spine, each twin is its original's mirror image" {
  var twins_seen = 0
  for seed in 0..150 {
    [first, ..] = random_model(u32(seed), 1).pieces else continue
    var even = first.support.turned(:cover_side, first.support.sizes.base_side)

    // A pleat's trim is cut out of one half, so only a block's halves are alike.
    if even.cut.kind == :pleat { even.cut = :block }
    var model = Model(standard)
    model.glue(even) catch _ { continue }
    fold = if seed % 2 == 0 { Fold.base_foot } else { Fold.cover_foot }
    for piece in random_model(u32(seed), 5).pieces[1..] {
      is_first = model.pieces.size == 1
      if not is_first and piece.support.seat.owner() is none | 0 { continue }
      seat: Seat = if is_first { :on(0, fold) } else { piece.support.seat }
      model.glue(Support { ..piece.support, seat }) catch _ {}
    }

    supports = model.pieces.map(piece => piece.support)
    chosen = supports.get(1) else continue
    whole = glued(mirrored(Design.of(supports), standard, chosen).supports)
    tips = Pose(whole, 180.0).tips(whole)
    for i in 1..supports.size {
      (tip, image) = (tips[i], tips[i + supports.size - 1])
      expect (tip.x + image.x).abs() + (tip.y - image.y).abs() + (tip.z - image.z).abs() < 0.001
      twins_seen += 1
    }
  }

  expect twins_seen > 100
}
