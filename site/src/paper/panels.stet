// How panels are numbered. The card's own pages are the first two. Each piece then adds its base
// half and its cover half. Claims and tests may spell that out, but other code asks here.
pub const base = 0
pub const cover = 1

const page_count = 2

pub type Side = base | cover

pub fn Side.opposite(self) -> Side {
  if self == :base { :cover } else { :base }
}

pub fn is_page(panel: Int) -> Bool { panel < page_count }

// How many panels a card has, with this many pieces on it.
pub fn panels_with(pieces: Size) -> Int { page_count + 2 * pieces }

// All of those but the pages, in their order.
pub fn halves_of(pieces: Size) -> List<Int> { List.filled_by(2 * pieces, i => page_count + i) }

// A piece is known here by its position in the order of gluing.
pub fn panel_of(piece: Size, side: Side) -> Int {
  page_count + 2 * piece + if side == :base { 0 } else { 1 }
}

// The piece that a panel is half of. A page has none, so ask `is_page` first.
pub fn piece_of(panel: Int) -> Int { panel / 2 - 1 }

pub fn side_of(panel: Int) -> Side {
  if panel % 2 == 0 { :base } else { :cover }
}

pub fn other_half(panel: Int) -> Int { panel_of(piece_of(panel), side_of(panel).opposite()) }

test "each half of each piece has a number of its own, after the pages'" {
  expect is_page(base) and is_page(cover) and halves_of(0).is_empty()
  expect halves_of(2) == [2, 3, 4, 5] and panels_with(2) == 6
  for panel in halves_of(16) {
    expect not is_page(panel) and panel_of(piece_of(panel), side_of(panel)) == panel
  }

  expect [2, 3, 4, 5].map(other_half) == [3, 2, 5, 4]
}
