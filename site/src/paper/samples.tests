// Supports and models for the other tests to share.
import random
import ./card_size { CardSize, standard }
import ./design { Design }
import ./model { Model }
import ./support { Cut, Dial, Id, Seat, Sizes, Support, limits }

pub fn box(id: Id, seat: Seat, at: Int, base: Int, cover: Int, width: Int = 30) -> Support {
  sizes = Sizes { position: at, base_side: base, cover_side: cover, width, height: 5 }
  Support { id, seat, cut: :block, sizes }
}

// The pleat that a blank card starts with, on the spine.
pub fn rampart(id: Id, at: Int, slack: Int = 0) -> Support {
  Support { ..box(id, :spine, at, 24, 24, width: 44), cut: :rampart }.turned(:rise, slack)
}

pub fn peak(id: Id, seat: Seat, at: Int, height: Int, width: Int = 40, sides: Int = 60) -> Support {
  sizes = Sizes { position: at, base_side: sides, cover_side: sides, width, height }
  Support { id, seat, cut: :peak, sizes }
}

pub fn flipped(support: Support) -> Support { Support { ..support, is_flipped: true } }

// The fir's tip goes through the rampart at 141.52°, and is out past its edge by 141.63°.
pub fn clipped_tip() -> List<Support> {
  pleat = Support { ..box(0, :spine, 66, 17, 39, width: 39), cut: :rampart }.turned(:height, 8)
  fir = Support { ..peak(1, :spine, 30, 20, width: 12, sides: 80), cut: :fir }
  [pleat, fir.turned(:cover_side, 75)].map(flipped)
}

// A wall on the spine, for a pleat to bridge.
pub fn wall(width: Int, height: Int, sides: Int = 70) -> Support {
  Support { ..peak(0, :spine, 120, height, width: width, sides: sides), cut: :wall }
}

// C crosses over B like a bridge, and both their roofs stay level. They come to one height at 138°.
pub fn bridge(at: Int = 75) -> List<Support> {
  [wall(65, 25), box(1, :on(0, :base_foot), 15, 80, 15), box(2, :spine, at, 70, 15)]
}

pub fn glued(supports: [Support], on: CardSize = standard) -> Model {
  Model.of(Design.of(supports), on) catch _ { panic("the sample doesn't fit") }
}

// Tries many supports of every sort on the newest creases, and keeps the first few that fit.
pub fn random_model(seed: u32, size: Int = 6, on: CardSize = standard) -> Model {
  var rng = random.new(seed), model = Model(on)
  for _ in 0..max(300, size * size * size) {
    if model.pieces.size == size { break }
    seats = model.seats()
    seat = seats[seats.size - 1 - rng.below(min(seats.size, 7))]
    cut = Cut.all[rng.below(Cut.all.size)]
    var support = Support { ..peak(model.pieces.size, seat, 0, 20, 20, 20), cut }
    support.is_flipped = rng.below(2) == 0
    for dial in Dial.all {
      (low, high) = if dial == :position { (0, Int(on.length)) } else { limits(cut.kind, dial) }

      // Small supports fit more often, and the limits are where the arithmetic is hardest.
      value = low + rng.below((high - low) / (1 + rng.below(4)) + 1)
      support = support.turned(dial, [low, high, value, value, value, value][rng.below(6)])
    }

    model.glue(support) catch _ {}
  }

  model
}

// Like `bridge`, with any cuts and other sizes, so that its roofs often come to one height.
pub fn random_bridge(seed: u32) -> Model {
  var rng = random.new(seed), model = glued([wall(70, 30, sides: 60 + rng.below(21))])
  for _ in 0..100 {
    id = model.pieces.size
    if id == 3 { break }
    (seat, at) = if id == 1 { (Seat.on(0, :base_foot), 10) } else { (Seat.spine, 55) }
    plain = box(id, seat, at + rng.below(20), 60 + rng.below(21), 12 + rng.below(6))
    cut = [Cut.block, :house, :rampart][rng.below(3)]
    model.glue(Support { ..plain, cut, is_flipped: rng.below(2) == 0 }) catch _ {}
  }

  model
}

// Plain pleats, one behind another, whose sides are 20 or 40 so that their panels often line up.
pub fn lined_up_pleats(seed: u32, size: Int) -> List<Support> {
  var rng = random.new(seed), model = Model(standard)
  for _ in 0..300 {
    if model.pieces.size == size { break }
    seat = model.seats()[rng.below(model.seats().size)]
    (base, cover) = (20 + 20 * rng.below(2), 20 + 20 * rng.below(2))
    plain = box(model.pieces.size, seat, if seat == :spine { 80 } else { 15 }, base, cover)
    cut = [Cut.block, :block, :rampart][rng.below(3)]
    support = Support { ..plain, cut, is_flipped: rng.below(2) == 0 }.turned(:height, 10)
    model.glue(support) catch _ {}
  }

  model.pieces.map(piece => piece.support)
}
