// Cuts a support out of paper. Every point is given by where it lies in the closed card, with x
// running out from the spine and y along it. Two points that are glued together then have the same
// coordinates, and none of them depends on how far the card is open.
import ./flat { Line, Point, Polygon, Segment }
import ./linkage { Linkage }
import ./panels { Side, panel_of }
import ./silhouette
import ./support { Fold, Support }

const tab_depth = 6.0

// A valley between two panels, which open on the line's `out` side. Panels are known by number.
pub data Crease { line: Line, length: F64, below: Int, above: Int }

pub fn Crease.segment(self) -> Segment {
  Segment { from: @line.origin, to: @line.at(@length, 0.0) }
}

// The axes that a half's silhouette is drawn on. A V-fold's are skewed.
pub data Plot { origin: Point, across: Point, up: Point, width: F64, height: F64 }

pub fn Plot.at(self, point: Point) -> Point { @origin + @across * point.x + @up * point.y }

pub data Half {
  side: Side,
  outline: Polygon,
  plot: Plot,
  foot: Line,  // The glue line, with the half on its `out` side and the tab on the other.
  tab: Polygon,
  host: Int,  // The panel that the tab is glued to.
  linkage: Linkage,
}

pub data Piece {
  support: Support,
  base_half: Half,
  cover_half: Half,
  ridge: Line,
  ridge_length: F64,
  front: Side,  // The half that has the tip, and a pleat's trim.
  tip: Point,
}

pub fn Piece.new(support: Support, crease: Crease) -> Piece {
  claim result.support == support
  claim result.base_half.host == crease.below and result.cover_half.host == crease.above
  claim result.base_half.side == :base and result.cover_half.side == :cover

  match support.cut.kind {
    :pleat => pleat(support, crease)
    :v_fold => v_fold(support, crease)
  }
}

pub fn Piece.half(self, side: Side) -> read Half {
  if side == :base { @base_half } else { @cover_half }
}

// One of the piece's own creases, if it's at this position in the order of gluing.
pub fn Piece.crease(self, fold: Fold, index: Size) -> Crease {
  (lower, upper) = (panel_of(index, :base), panel_of(index, :cover))
  length = F64(@support.sizes.width)
  match fold {
    :base_foot => Crease { line: @base_half.foot, length, below: @base_half.host, above: lower }
    :cover_foot => Crease { line: @cover_half.foot, length, below: upper, above: @cover_half.host }
    :inside => Crease { line: @ridge, length: @ridge_length, below: lower, above: upper }
  }
}

// Whether the support is across the crease itself, and not past one of its ends.
pub fn straddles(support: Support, crease: Crease) -> Bool {
  margin = if support.cut.kind == :pleat { F64(support.sizes.width) / 2.0 } else { 0.0 }
  margin <= F64(support.sizes.position) <= crease.length - margin
}

fn host(crease: Crease, side: Side) -> Int {
  if side == :base { crease.below } else { crease.above }
}

// The support's distance or angle on this side of the crease, and then on the other.
fn near_and_far(support: Support, side: Side) -> (F64, F64) {
  (base, cover) = (F64(support.sizes.base_side), F64(support.sizes.cover_side))
  if side == :base { (base, cover) } else { (cover, base) }
}

fn pleat(support: Support, crease: Crease) -> Piece {
  sizes = support.sizes
  width = F64(sizes.width)
  front: Side = if support.is_flipped { :cover } else { :base }

  // The trim is cut out of the other half, and has to leave some of it.
  roof_length = near_and_far(support, front).0 + F64(sizes.rise)
  trim = if support.cut == :block { 0.0 } else { min(F64(sizes.height), roof_length - 4.0) }
  base_trim = if front == :base { trim } else { -trim }

  span = F64(sizes.base_side + sizes.cover_side + sizes.rise)
  start = crease.line.at(F64(sizes.position) - width / 2.0, span)
  Piece {
    support,
    base_half: pleat_half(support, crease, :base, base_trim),
    cover_half: pleat_half(support, crease, :cover, -base_trim),
    ridge: Line { origin: start, along: crease.line.along, out: -crease.line.out },
    ridge_length: width,
    front,
    tip: crease.line.at(
      F64(sizes.position),
      if support.cut == :house { span + trim } else { span },
    ),
  }
}

fn pleat_half(support: Support, crease: Crease, side: Side, trim: F64) -> Half {
  (near, far) = near_and_far(support, side)
  linkage = Linkage.pleat(near, far, F64(support.sizes.rise))
  width = F64(support.sizes.width)
  origin = crease.line.at(F64(support.sizes.position) - width / 2.0, near)
  foot = Line { ..crease.line, origin }
  plot = Plot { origin, across: foot.along, up: foot.out, width, height: linkage.panel }
  outline =
    silhouette.pleat_half(support.cut, width, plot.height, trim).map(point => plot.at(point))
  Half { side, outline, plot, foot, tab: tab(foot, width, 1.5), host: host(crease, side), linkage }
}

fn v_fold(support: Support, crease: Crease) -> Piece {
  // This is the slack that gives the ridge its lean, on a flat crease with equal sides.
  sides = F64(support.sizes.base_side + support.sizes.cover_side).to_radians()
  lean = F64(support.sizes.rise).to_radians()
  slack = (-lean.sin() * (sides / 2.0).cos()).acos() - sides / 2.0

  ridge = ray(support, crease, sides + slack)
  ridge_length = F64(support.sizes.height)
  Piece {
    support,
    base_half: v_fold_half(support, crease, :base, slack, ridge),
    cover_half: v_fold_half(support, crease, :cover, slack, ridge),
    ridge: Line { ..ridge, out: -ridge.out },
    ridge_length,
    front: :base,
    tip: ridge.at(ridge_length, 0.0),
  }
}

fn v_fold_half(support: Support, crease: Crease, side: Side, slack: F64, ridge: Line) -> Half {
  (near, far) = near_and_far(support, side)
  linkage = Linkage.v_fold(near.to_radians(), far.to_radians(), slack)
  foot = ray(support, crease, near.to_radians())
  (width, height) = (F64(support.sizes.width), F64(support.sizes.height))
  plot = Plot { origin: foot.origin, across: foot.along, up: ridge.along, width, height }
  outline = silhouette.v_fold_half(support.cut, width, height).map(point => plot.at(point))

  // The tab is tapered enough to stay clear of the crease.
  taper = min(near - 4.0, 45.0).to_radians().tan()
  Half {
    side,
    outline,
    plot,
    foot,
    tab: tab(foot, width, taper),
    host: host(crease, side),
    linkage,
  }
}

// The line that leaves a V-fold's apex at this angle to the crease, with `out` toward wider angles.
fn ray(support: Support, crease: Crease, radians: F64) -> Line {
  forward = if support.is_flipped { -crease.line.along } else { crease.line.along }
  Line {
    origin: crease.line.at(F64(support.sizes.position), 0.0),
    along: forward * radians.cos() + crease.line.out * radians.sin(),
    out: crease.line.out * radians.cos() - forward * radians.sin(),
  }
}

// A trapezoid that's tucked under the support. `taper` is the slope of its first end.
fn tab(foot: Line, width: F64, taper: F64) -> Polygon {
  depth = min(tab_depth, width * taper / 2.0)
  [
    foot.origin,
    foot.at(depth / taper, -depth),
    foot.at(width - depth / 1.5, -depth),
    foot.at(width, 0.0),
  ]
}
