// The cards that come with the page: a finished castle, some challenges and two blank ones.
import ./paper/design { Design }
import ./paper/support { Color, Cut, Id, Seat, Sizes, Support }

fn support(
  id: Id,
  seat: Seat,
  cut: Cut,
  color: Color,
  sizes: [Int; 6],
  is_flipped: Bool = false,
) -> Support {
  [position, base_side, cover_side, rise, width, height] = sizes
  Support {
    id,
    seat,
    cut,
    color,
    is_flipped,
    sizes: Sizes { position, base_side, cover_side, rise, width, height },
  }
}

pub fn castle() -> Design {
  Design.of([
    support(0, :spine, :wall, :sand, [40, 64, 64, 0, 78, 36]),
    support(1, :spine, :wall, :slate, [76, 64, 64, 0, 54, 64]),
    support(2, :spine, :tower, :sand, [112, 64, 64, 0, 22, 118]),
    support(3, :on(0, :base_foot), :house, :lilac, [60, 20, 26, 0, 26, 15]),
    support(4, :on(0, :cover_foot), :house, :lilac, [60, 26, 20, 0, 26, 15], is_flipped: true),
    support(5, :on(0, :base_foot), :rampart, :gold, [30, 11, 18, 0, 24, 4]),
    support(6, :on(0, :cover_foot), :rampart, :gold, [30, 18, 11, 0, 24, 4], is_flipped: true),
    support(7, :on(1, :base_foot), :house, :sky, [42, 18, 52, 0, 20, 14]),
    support(8, :on(1, :cover_foot), :house, :sky, [42, 52, 18, 0, 20, 14], is_flipped: true),
  ])
}
