// What the proofs about joints need to know of how a piece is cut. None of it depends on how far
// the card is open.
import ../flat { Line, Point, Segment }
import ./hinge_proof { is_nearby, is_square }
import ./joint_proof { Spot, is_laid_out }
import ../linkage { Linkage }
import ./linkage_proof { Bars, pleat_unit }
import ../piece { Crease, Half, Piece }
import ../support { Support }

pub fn unit_of(piece: Piece) -> F64 {
  if piece.support.cut.kind == :pleat { pleat_unit } else { 1.0 }
}

pub fn bars_of(piece: Piece) -> Bars {
  (linkage, unit, sizes) = (piece.base_half.linkage, unit_of(piece), piece.support.sizes)
  is_pleat = piece.support.cut.kind == :pleat
  Bars {
    near: linkage.near / unit,
    far: linkage.far / unit,
    slack: linkage.slack / unit,
    span: linkage.span / unit,
    panel: linkage.panel / unit,
    other_panel: piece.cover_half.linkage.panel / unit,
    near_cos: if is_pleat { 1.0 } else { F64(sizes.base_side).to_radians().cos() },
    far_cos: if is_pleat { 1.0 } else { F64(sizes.cover_side).to_radians().cos() },
  }
}

// The two ends of the ridge.
pub fn first_spot(piece: Piece) -> Spot { spot(piece, piece.ridge.origin, 0.0) }

pub fn last_spot(piece: Piece) -> Spot {
  spot(piece, piece.ridge.at(piece.ridge_length, 0.0), piece.ridge_length)
}

fn spot(piece: Piece, point: Point, from_apex: F64) -> Spot {
  if piece.support.cut.kind == :pleat { return Spot { point, scale: pleat_unit, slant: 0.0 } }
  Spot { point, scale: from_apex, slant: if piece.support.is_flipped { 1.0 } else { -1.0 } }
}

pub fn foot_end(piece: Piece, half: Half) -> Point {
  half.foot.at(F64(piece.support.sizes.width), 0.0)
}

// The proofs' allowances for rounding hold within 500 mm of the card's corner.
fn lies_nearby(piece: Piece) -> Bool {
  is_nearby(piece.base_half.foot.origin)
    and is_nearby(piece.cover_half.foot.origin)
    and is_nearby(foot_end(piece, piece.base_half))
    and is_nearby(foot_end(piece, piece.cover_half))
    and is_nearby(first_spot(piece).point)
    and is_nearby(last_spot(piece).point)
}

spec fn has_true_bars(piece: Piece) -> Bool {
  (bars, base, cover) = (bars_of(piece), piece.base_half.linkage, piece.cover_half.linkage)
  bars.suit(base, cover, unit_of(piece)) and bars.swapped().suit(cover, base, unit_of(piece))
}

fn is_half_cut_for(piece: Piece, half: Half, crease: Line, bars: Bars) -> Bool {
  is_square(half.foot)
    and half.foot.offset(half.foot.origin).abs() <= 1e-10
    and half.foot.offset(foot_end(piece, half)).abs() <= 1e-10
    and is_laid_out(half.foot, crease, bars, first_spot(piece))
    and is_laid_out(half.foot, crease, bars, last_spot(piece))
}

// Whether the piece's glue lines and ridge lie where its linkages suppose, across this crease.
pub spec fn is_cut_for(piece: Piece, crease: Line) -> Bool {
  opaque

  is_square(crease)
    and lies_nearby(piece)
    and has_true_bars(piece)
    and is_half_cut_for(piece, piece.base_half, crease, bars_of(piece))
    and is_half_cut_for(piece, piece.cover_half, crease, bars_of(piece).swapped())
}

// Every pleat is cut as it should be. V-folds are cut with sines, which proofs can't follow, so
// piece_proof.tests tries all of their angles instead.
pub proof fn pleats_are_well_cut(support: Support, crease: Crease) {
  require support.cut.kind == :pleat, is_square(crease.line)
  claim if Piece(support, crease) returns piece {
    if lies_nearby(piece) { is_cut_for(piece, crease.line) }
  }

  if Piece(support, crease) returns piece {
    if lies_nearby(piece) {
      sizes = support.sizes
      (near, far, slack) = (F64(sizes.base_side), F64(sizes.cover_side), F64(sizes.rise))
      (middle, width) = (F64(sizes.position), F64(sizes.width))
      span = F64(sizes.base_side + sizes.cover_side + sizes.rise)
      prove is_pleat(near, far, slack)
      prove (span - (near + far + slack)).abs() <= 1e-12
      has_pleat_bars(near, far, slack)
      has_pleat_bars(far, near, slack)
      prove identical(bars_of(piece), pleat_bars(near, far, slack))
      prove identical(bars_of(piece).swapped(), pleat_bars(far, near, slack))
      prove has_true_bars(piece)
      lays_out(crease.line, middle - width / 2.0, width, span, near, far, slack)
      lays_out(crease.line, middle - width / 2.0, width, span, far, near, slack)
      prove is_half_cut_for(piece, piece.base_half, crease.line, bars_of(piece))
      prove is_half_cut_for(piece, piece.cover_half, crease.line, bars_of(piece).swapped())
    }
  }
}

spec fn is_pleat(near: F64, far: F64, slack: F64) -> Bool {
  8.0 <= near <= 80.0 and 8.0 <= far <= 80.0 and 0.0 <= slack <= 30.0
}

spec fn pleat_bars(near: F64, far: F64, slack: F64) -> Bars {
  Bars {
    near: near / pleat_unit,
    far: far / pleat_unit,
    slack: slack / pleat_unit,
    span: (near + far + slack) / pleat_unit,
    panel: (far + slack) / pleat_unit,
    other_panel: (near + slack) / pleat_unit,
    near_cos: 1.0,
    far_cos: 1.0,
  }
}

proof fn has_pleat_bars(near: F64, far: F64, slack: F64) {
  require is_pleat(near, far, slack)

  spec bars = pleat_bars(near, far, slack)
  claim bars.agree() and bars.measure(Linkage.pleat(near, far, slack), pleat_unit)
  claim identical(near + far + slack, far + near + slack)
}

// A pleat's glue line and ridge are parallel to its crease, at the distances that its bars give.
proof fn lays_out(
  crease: Line,
  start: F64,
  width: F64,
  span: F64,
  near: F64,
  far: F64,
  slack: F64,
) {
  require is_square(crease), is_pleat(near, far, slack), start.abs() <= 210.0, 0.0 <= width <= 150.0
  require 0.0 <= span <= 190.0, (span - (near + far + slack)).abs() <= 1e-12

  spec foot = Line { ..crease, origin: crease.at(start, near) }
  spec ridge = Line { origin: crease.at(start, span), along: crease.along, out: -crease.out }
  spec bars = pleat_bars(near, far, slack)
  claim foot.offset(foot.origin).abs() <= 1e-10 and foot.offset(foot.at(width, 0.0)).abs() <= 1e-10
  claim if is_nearby(ridge.origin) {
    is_laid_out(foot, crease, bars, Spot { point: ridge.origin, scale: pleat_unit, slant: 0.0 })
  }

  claim if is_nearby(ridge.at(width, 0.0)) and is_nearby(foot.origin) {
    is_laid_out(foot, crease, bars, Spot {
      point: ridge.at(width, 0.0),
      scale: pleat_unit,
      slant: 0.0,
    })
  }

  (skew, stretch) = (crease.along.dot(crease.out), crease.out.dot(crease.out) - 1.0)
  prove (width * skew).abs() <= 2e-11 and (start * skew).abs() <= 2.2e-11
  prove (span * stretch).abs() <= 2e-11 and (near * stretch).abs() <= 2e-11
  offsets(crease, start, width, span, near)
  end = ridge.at(width, 0.0)
  if is_nearby(end) and is_nearby(foot.origin) {
    lays_out_at(foot, crease, end, span, near, far, slack)
  }
}

proof fn lays_out_at(
  foot: Line,
  crease: Line,
  point: Point,
  span: F64,
  near: F64,
  far: F64,
  slack: F64,
) {
  require is_square(crease),
    is_pleat(near, far, slack),
    is_nearby(point),
    is_nearby(foot.origin),
    identical(foot.out, crease.out)
  require 0.0 <= span <= 190.0, (span - (near + far + slack)).abs() <= 1e-12
  require (foot.offset(point) - (span - near)).abs() <= 8e-11,
    (crease.offset(point) - span).abs() <= 8e-11
  claim is_laid_out(foot, crease, pleat_bars(near, far, slack), Spot {
    point,
    scale: pleat_unit,
    slant: 0.0,
  })
}

proof fn offsets(crease: Line, start: F64, width: F64, span: F64, near: F64) {
  require is_square(crease),
    start.abs() <= 210.0,
    0.0 <= width <= 150.0,
    0.0 <= span <= 190.0,
    0.0 <= near <= 80.0

  spec foot = Line { ..crease, origin: crease.at(start, near) }
  spec end =
    Line { origin: crease.at(start, span), along: crease.along, out: -crease.out }.at(width, 0.0)
  claim (foot.offset(end) - (span - near)).abs() <= 8e-11
  claim (crease.offset(end) - span).abs() <= 8e-11

  (skew, stretch) = (crease.along.dot(crease.out), crease.out.dot(crease.out) - 1.0)
  prove (width * skew).abs() <= 2e-11 and ((start + width) * skew).abs() <= 4e-11
  prove (span * stretch).abs() <= 2e-11 and ((span - near) * stretch).abs() <= 2e-11
}
