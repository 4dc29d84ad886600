// The designs that come with the page. Each list of sizes has a support's position, base side,
// cover side, rise, width and height.
import ./paper/design { Design }
import ./paper/support { Color, Cut, Id, Seat, Sizes, Support }

fn support(id: Id, seat: Seat, cut: Cut, color: Color, dials: [Int; 6]) -> Support {
  [position, base_side, cover_side, rise, width, height] = dials
  sizes = Sizes { position, base_side, cover_side, rise, width, height }
  Support { id, seat, cut, color, sizes }
}

fn flipped(support: Support) -> Support { Support { ..support, is_flipped: true } }

pub fn castle() -> Design {
  Design.of([
    support(0, :spine, :wall, :sand, [38, 64, 64, 0, 80, 36]),
    support(1, :on(0, :base_foot), :house, :lilac, [62, 18, 27, 0, 30, 13]),
    flipped(support(2, :on(0, :cover_foot), :house, :lilac, [62, 27, 18, 0, 30, 13])),
    support(3, :on(1, :base_foot), :rampart, :gold, [15, 10, 11, 0, 20, 3]),
    flipped(support(4, :on(2, :cover_foot), :rampart, :gold, [15, 11, 10, 0, 20, 3])),
    support(5, :spine, :wall, :slate, [76, 64, 64, 0, 58, 66]),
    support(6, :on(5, :base_foot), :house, :sky, [45, 18, 56, 0, 20, 14]),
    flipped(support(7, :on(5, :cover_foot), :house, :sky, [45, 56, 18, 0, 20, 14])),
    support(8, :spine, :tower, :sand, [112, 64, 64, 0, 22, 118]),
  ])
}

pub fn doorstep() -> Design {
  Design.of([support(0, :spine, :house, :gold, [100, 40, 32, 0, 50, 18])])
}

pub fn pine() -> Design {
  Design.of([support(0, :spine, :fir, :moss, [104, 60, 60, 0, 40, 90])])
}

pub fn terraces() -> Design {
  Design.of([
    support(0, :spine, :rampart, :sand, [80, 40, 42, 0, 100, 5]),
    support(1, :on(0, :base_foot), :rampart, :slate, [50, 28, 20, 0, 70, 5]),
    support(2, :on(0, :cover_foot), :house, :lilac, [50, 20, 28, 0, 36, 14]),
  ])
}

// This reaches its targets when it's laid open, but the mountain sweeps through the tree on the
// way.
pub fn tangled_hillside() -> Design {
  Design.of([
    support(0, :spine, :fir, :moss, [45, 30, 30, 0, 45, 60]),
    support(1, :spine, :peak, :slate, [110, 55, 75, 20, 65, 70]),
  ])
}

pub fn hillside() -> Design {
  Design.of([
    support(0, :spine, :fir, :moss, [45, 45, 45, 0, 24, 60]),
    support(1, :spine, :peak, :slate, [110, 55, 75, 20, 65, 70]),
  ])
}

pub fn gatehouse() -> Design {
  Design.of([
    support(0, :spine, :wall, :slate, [80, 65, 65, 0, 76, 56]),
    support(1, :on(0, :base_foot), :house, :gold, [52, 24, 34, 0, 30, 16]),
    flipped(support(2, :on(0, :cover_foot), :house, :gold, [52, 34, 24, 0, 30, 16])),
  ])
}
