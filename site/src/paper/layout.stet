// Unfolds the card and its pieces, and packs them onto sheets at full size. On a sheet, y points
// down.
import vectors { vec2 }
import ./card_size { CardSize }
import ./flat { Line, Point, Polygon }
import ./model { Model }
import ./panels { base, cover, is_page, side_of }
import ./piece { Piece }

// This much can be printed on both A4 and Letter paper.
pub const sheet_width = 190.0
pub const sheet_height = 250.0

// The top of each sheet is kept for its heading.
pub const heading_height = 14.0
const gap = 4.0

// Where a panel is printed. `x` and `y` are its own axes.
pub data Placement { sheet: Size, origin: Point, x: Point, y: Point }

pub fn Placement.point(self, point: Point) -> Point { @origin + @x * point.x + @y * point.y }
pub fn Placement.polygon(self, polygon: [Point]) -> Polygon { polygon.map(point => @point(point)) }

// The face that's printed is the inside of the card, and the outside of each piece.
pub fn prints_top_face(panel: Int) -> Bool {
  panel == base or (not is_page(panel) and side_of(panel) == :cover)
}

// Whether both pages fit on one sheet, joined at the spine.
pub fn is_one_piece(size: CardSize) -> Bool {
  claim result == (size.width <= 116 and size.length <= 190)

  F64(size.length) <= sheet_width and heading_height + gap + F64(2 * size.width) <= sheet_height
}

// The placements of the base and the cover. A large card's have a sheet each.
fn pages(size: CardSize) -> List<Placement> {
  claim result.size == 2 and result[0].sheet == 0
  claim result[1].sheet == if is_one_piece(size) { 0 } else { 1 }

  (width, length, top) = (F64(size.width), F64(size.length), heading_height + gap)
  if is_one_piece(size) {
    spine_start = vec2((sheet_width - length) / 2.0, top + width)
    return [
      Placement { sheet: 0, origin: spine_start, x: vec2(0.0, 1.0), y: vec2(1.0, 0.0) },
      Placement { sheet: 0, origin: spine_start, x: vec2(0.0, -1.0), y: vec2(1.0, 0.0) },
    ]
  }

  (left, bottom, up) = ((sheet_width - width) / 2.0, top + length, vec2(0.0, -1.0))
  [
    Placement { sheet: 0, origin: vec2(left, bottom), x: vec2(1.0, 0.0), y: up },
    Placement { sheet: 1, origin: vec2(left + width, bottom), x: vec2(-1.0, 0.0), y: up },
  ]
}

// A placement for each panel. The pieces start on the sheet after the card's.
pub fn arrange(model: Model) -> List<Placement> {
  var placements = pages(model.size)
  var shelf = Shelf { sheet: placements[cover].sheet + 1 }
  for piece in model.pieces {
    flat = unfolded(piece)
    corner = shelf.reserve(flat.high - flat.low)
    for half in flat.halves {
      placements.push(Placement {
        ..half,
        sheet: shelf.sheet,
        origin: half.origin - flat.low + corner,
      })
    }
  }

  placements
}

// The row that pieces are being put in, from left to right.
data Shelf { sheet: Size, top: F64 = heading_height, left: F64 = 0.0, height: F64 = 0.0 }

// Returns the top left corner of a free space, which may be on a new row or a new sheet.
fn Shelf.reserve(edit self, size: Point) -> Point {
  if @left + size.x > sheet_width { self = Shelf { sheet: @sheet, top: @top + @height + gap } }
  if @top + size.y > sheet_height { self = Shelf { sheet: @sheet + 1 } }
  corner = vec2(@left, @top)
  @left += size.x + gap
  @height = max(@height, size.y)
  corner
}

// A piece that's opened flat, with the corners of the box round it.
data Unfolded { halves: [Placement; 2], low: Point, high: Point }

// A piece is printed the way up that it stands, unless it would then be too wide.
fn unfolded(piece: Piece) -> Unfolded {
  ridge_way = match piece.support.cut.kind {
    :v_fold => vec2(0.0, -1.0)
    :pleat => vec2(handedness(piece.ridge) * if piece.front == :base { 1.0 } else { -1.0 }, 0.0)
  }

  upright = unfolded_along(piece, ridge_way)
  is_too_wide = upright.high.x - upright.low.x > sheet_width
  if is_too_wide { unfolded_along(piece, ridge_way.perpendicular()) } else { upright }
}

fn unfolded_along(piece: Piece, ridge_way: Point) -> Unfolded {
  // The halves are back to back in the closed card, so they go on opposite sides of the ridge.
  aside = ridge_way.perpendicular() * handedness(piece.ridge)
  halves = [laid(piece.ridge, ridge_way, aside), laid(piece.ridge, ridge_way, -aside)]
  corners = halves[0].polygon(piece.base_half.outline + piece.base_half.tab)
    + halves[1].polygon(piece.cover_half.outline + piece.cover_half.tab)

  var low = corners[0], high = corners[0]
  for corner in corners { (low, high) = (low.min(corner), high.max(corner)) }
  Unfolded { halves, low, high }
}

// This is 1 if `out` is to the left of the line, and -1 if it's to the right.
fn handedness(line: Line) -> F64 { line.along.cross(line.out).sign() }

// The placement that takes a line to the origin, pointing the given ways.
fn laid(line: Line, along: Point, out: Point) -> Placement {
  x = along * line.along.x + out * line.out.x
  y = along * line.along.y + out * line.out.y
  Placement { sheet: 0, origin: -(x * line.origin.x + y * line.origin.y), x, y }
}
