// A model is a design that has been cut out and glued, and lies flat in the closed card.
import vectors { vec2 }
import ./card_size { CardSize }
import ./design { Design }
import ./flat { Line, Point, Polygon, covers, overlaps }
import ./panels { base, cover, halves_of, is_page, panels_with, piece_of, side_of }
import ./piece { Crease, Half, Piece, straddles }
import ./support { Fold, Id, Seat, Support }

pub const spine_line = Line { origin: vec2(0.0, 0.0), along: vec2(0.0, 1.0), out: vec2(1.0, 0.0) }

pub fn spine(size: CardSize) -> Crease {
  Crease { line: spine_line, length: F64(size.length), below: base, above: cover }
}

// Why a support can't be glued where it is.
pub type Misfit = off_crease(id: Id) | off_paper(id: Id) | tabs_overlap(id: Id, other: Id)

pub fn Misfit.id(self) -> Id {
  match self {
    :off_crease(id) | :off_paper(id) | :tabs_overlap(id, _) => id
  }
}

pub type Model {
  pub readonly size: CardSize,
  pub readonly page: Polygon,
  pub readonly pieces: List<Piece>,
}
  claim identical(@page, @size.page())

  // Each piece is glued wholly onto paper that was there before it, and clear of the other tabs.
  claim every i in 0..@pieces.size { is_glued(@page, @pieces[..i], @pieces[i]) }

  claim every piece in @pieces {
    piece.base_half.side == :base and piece.cover_half.side == :cover
  }

  // Each piece is cut from its support, for the crease that the support names.
  claim every piece in @pieces {
    crease_among(@size, @pieces, piece.support.seat) is some(under)
      and identical(piece, Piece(piece.support, under))
  }

  // Nothing is glued to the outside of the card.
  claim every piece in @pieces {
    piece.base_half.host != cover and piece.cover_half.host != base
  }

spec fn is_glued(page: [Point], earlier: [Piece], piece: Piece) -> Bool {
  opaque

  has_room(page, earlier, piece.base_half) and has_room(page, earlier, piece.cover_half)
}

// This says again what the three functions below work out, so that a slip in them shows.
spec fn has_room(page: [Point], earlier: [Piece], half: Half) -> Bool {
  0 <= half.host < 2 * earlier.size + 2
    and covers(outline_of(page, earlier, half.host), half.tab)
    and every piece in earlier {
      other = piece.half(half.side)
      other.host != half.host or not overlaps(other.tab, half.tab)
    }
}

fn is_on_paper(page: [Point], earlier: [Piece], half: Half) -> Bool {
  0 <= half.host < panels_with(earlier.size)
    and covers(outline_of(page, earlier, half.host), half.tab)
}

// A base half is glued to the top of its host and a cover half to the underside, so those never
// meet.
fn tabs_overlap(a: Piece, b: Piece) -> Bool {
  share_paper(a.base_half, b.base_half) or share_paper(a.cover_half, b.cover_half)
}

fn share_paper(a: Half, b: Half) -> Bool { a.host == b.host and overlaps(a.tab, b.tab) }

fn outline_of(page: [Point], pieces: [Piece], panel: Int) -> [Point] {
  if is_page(panel) { page } else { pieces[piece_of(panel)].half(side_of(panel)).outline }
}

pub fn Model.new(size: CardSize) -> Model { Model { size, page: size.page(), pieces: [] } }

pub fn Model.of(design: Design, size: CardSize) -> Model fails Misfit {
  // It has the design's pieces, in their order, and no others.
  claim if succeeds { result.pieces.map(piece => piece.support) == design.supports }
  claim if succeeds { result.size == size }

  var model = Model(size)
  for support in design.supports { model.glue(support) }
  model
}

// Why a design can't be glued, or none if it can.
pub fn misfit(design: Design, size: CardSize) -> Misfit? {
  _ = Model.of(design, size) catch why { return why }
  none
}

pub fn Model.glue(edit self, support: Support) fails Misfit {
  claim if fails { identical(self, old self) }
  claim @size == old @size

  // A support is refused only if it has no crease to straddle, or its tabs have no room.
  claim succeeds
    == (old @crease(support.seat) is some(under)
      and straddles(support, under)
      and is_glued(@page, old @pieces, Piece(support, under)))

  // The earlier pieces are left alone, and the new one is cut for the crease that it names.
  claim if succeeds {
    old @crease(support.seat) is some(under)
      and identical(@pieces, old @pieces + [Piece(support, under)])
  }

  crease = @crease(support.seat) else fail Misfit.off_crease(support.id)
  if not straddles(support, crease) { fail Misfit.off_crease(support.id) }
  piece = Piece(support, crease)
  if not (is_on_paper(@page, @pieces, piece.base_half)
      and is_on_paper(@page, @pieces, piece.cover_half)) {
    fail Misfit.off_paper(support.id)
  }

  if @pieces.first_where(other => tabs_overlap(other, piece)) is some(other) {
    fail Misfit.tabs_overlap(support.id, other.support.id)
  }

  prove is_glued(@page, @pieces, piece)
  @pieces.push(piece)
}

// Whether one half's tab could be glued, whatever becomes of the other's.
pub fn Model.has_room_for(self, half: Half) -> Bool {
  claim result == has_room(@page, @pieces, half)

  is_on_paper(@page, @pieces, half)
    and not @pieces.any(other => share_paper(other.half(half.side), half))
}

pub fn Model.panel_count(self) -> Int { panels_with(@pieces.size) }
pub fn Model.piece_panels(self) -> List<Int> { halves_of(@pieces.size) }
pub fn Model.outline(self, panel: Int) -> [Point] { outline_of(@page, @pieces, panel) }

pub fn Model.half(self, panel: Int) -> read Half { @pieces[piece_of(panel)].half(side_of(panel)) }

// The piece that a panel is half of, or none for a page of the card.
pub fn Model.owner(self, panel: Int) -> read Piece? {
  if is_page(panel) { none } else { @pieces[piece_of(panel)] }
}

pub fn Model.index_of(self, id: Id) -> Size? { index_among(@pieces, id) }

pub fn Model.crease(self, seat: Seat) -> Crease? {
  claim if result is some(found) { found.below != cover and found.above != base }

  crease_among(@size, @pieces, seat)
}

fn index_among(pieces: [Piece], id: Id) -> Size? {
  pieces.find_where(piece => piece.support.id == id)
}

fn crease_among(size: CardSize, pieces: [Piece], seat: Seat) -> Crease? {
  :on(id, fold) = seat else return spine(size)
  index = try index_among(pieces, id)
  pieces[index].crease(fold, index)
}

pub fn Model.seats(self) -> List<Seat> {
  [Seat.spine] + @pieces.flat_map(piece => Fold.all.map(fold => Seat.on(piece.support.id, fold)))
}
