// The proof that the frames of a piece's two halves put its ridge in the same place, if the crease
// under it is open at the angle that they were lifted for.
import vectors { vec3 }
import ../angle { Angle }
import ../flat { Line, Point }
import ../frame { Frame, Place }
import ../panels { Side }
import ./hinge_proof {
  by_line, in_space, is_hinged, is_near, is_nearby, is_small, is_square, is_turn, swing, turned,
}
import ./linkage_proof { Bars, coincide, landing }

// A half on the base's side of a crease lifts up from its host, and one on the cover's side down.
spec fn signed(side: Side, sin: F64) -> F64 {
  if side == :base { sin } else { -sin }
}

// Whether `lifted` is `host`, turned about the hinge toward the given side's half of a crease.
pub spec fn is_lifted(host: Frame, lifted: Frame, hinge: Line, side: Side, angle: Angle) -> Bool {
  is_square(hinge) and is_hinged(host, lifted, hinge, angle.cos(), signed(side, angle.sin()))
}

pub spec fn are_together(a: Frame, b: Frame, point: Point) -> Bool {
  (a.place(point) - b.place(point)).length() <= 0.001
}

// A point of a ridge, and what the bars are to be multiplied by there. `slant` is 0 for a pleat,
// and says which way a V-fold points.
pub data Spot { point: Point, scale: F64, slant: F64 }

// Whether a glue line lies as the bars say, seen from its crease and from a point of the ridge.
pub fn is_laid_out(foot: Line, crease: Line, bars: Bars, spot: Spot) -> Bool {
  out = crease.out * bars.near_cos + crease.along * (spot.slant * bars.near)
  is_nearby(spot.point)
    and 0.0 <= spot.scale <= 200.0
    and spot.slant.abs() <= 1.0
    and (foot.out.x - out.x).abs() <= 1e-13
    and (foot.out.y - out.y).abs() <= 1e-13
    and (foot.offset(spot.point) - spot.scale * bars.panel).abs() <= 1e-10
    and (crease.offset(spot.point) - spot.scale * bars.span).abs() <= 1e-10
}

// How a half moves a point of the ridge: along the crease, out from it, and up.
spec fn travel(bars: Bars, spot: Spot, side: Side, landed: Place) -> Place {
  vec3(
    -spot.scale * spot.slant * landed.x,
    spot.scale * (landed.y - bars.span),
    signed(side, spot.scale * landed.z),
  )
}

// How the crease's own opening moves it.
spec fn carriage(bars: Bars, spot: Spot, cos: F64, sin: F64) -> Place {
  vec3(0.0, spot.scale * bars.span * (cos - 1.0), spot.scale * bars.span * sin)
}

spec fn is_moved(from: Place, to: Place, by: Place) -> Bool {
  is_small(from, 2e5) and is_small(to, 2e5) and is_small(by, 1e4) and is_near(to, from + by, 7.2e-5)
}

pub proof fn is_a_turn(angle: Angle, side: Side) {
  claim is_turn(angle.cos(), signed(side, angle.sin()))

  length = angle.cos_half * angle.cos_half + angle.sin_half * angle.sin_half
  prove (length * length - 1.0).abs() <= 3e-14
  prove (angle.cos() * angle.cos() + angle.sin() * angle.sin() - 1.0).abs() <= 5e-14
  prove angle.cos().abs() <= 1.001 and angle.sin().abs() <= 1.001
}

// On the paper, a half moves a point of the ridge to where `landing` says.
proof fn swings_to_landing(
  foot: Line,
  crease: Line,
  bars: Bars,
  spot: Spot,
  side: Side,
  angle: Angle,
) {
  require is_square(foot),
    is_square(crease),
    bars.are_in_range(),
    is_laid_out(foot, crease, bars, spot)

  spec swung = swing(foot, foot.offset(spot.point), angle.cos(), signed(side, angle.sin()))
  spec way = travel(bars, spot, side, landing(bars, angle))
  claim is_near(swung, by_line(crease, way), 1e-9) and is_small(way, 440.0)

  out = foot.offset(spot.point)
  spreads(foot.out.x, crease.along.x, crease.out.x, out, bars, spot, side, angle)
  spreads(foot.out.y, crease.along.y, crease.out.y, out, bars, spot, side, angle)
  rises(out, bars, spot, side, angle)
}

proof fn drops(out: F64, reach: F64, angle: Angle) {
  require 0.0 <= reach <= 200.0, out.abs() <= 1e4, (out - reach).abs() <= 1e-10
  claim (out * (angle.cos() - 1.0) + 2.0 * reach * angle.sin_half * angle.sin_half).abs() <= 3e-10

  prove ((out - reach) * (angle.cos() - 1.0)).abs() <= 2.1e-10
  prove (reach * (angle.cos_half * angle.cos_half + angle.sin_half * angle.sin_half - 1.0)).abs()
    <= 3e-12
}

// One coordinate of `swings_to_landing`.
proof fn spreads(
  foot: F64,
  along: F64,
  across: F64,
  out: F64,
  bars: Bars,
  spot: Spot,
  side: Side,
  angle: Angle,
) {
  require foot.abs() <= 1.001, along.abs() <= 1.001, across.abs() <= 1.001, out.abs() <= 1e4
  require bars.are_in_range(), 0.0 <= spot.scale <= 200.0, spot.slant.abs() <= 1.0
  require (foot - (across * bars.near_cos + along * (spot.slant * bars.near))).abs() <= 1e-13
  require (out - spot.scale * bars.panel).abs() <= 1e-10

  spec way = travel(bars, spot, side, landing(bars, angle))
  claim (foot * out * (angle.cos() - 1.0) - (along * way.x + across * way.y)).abs() <= 1e-9

  drop = 2.0 * (spot.scale * bars.panel) * angle.sin_half * angle.sin_half
  drops(out, spot.scale * bars.panel, angle)
  prove (foot * (out * (angle.cos() - 1.0) + drop)).abs() <= 3.1e-10
  prove (drop * (foot - (across * bars.near_cos + along * (spot.slant * bars.near)))).abs() <= 1e-10
}

proof fn rises(out: F64, bars: Bars, spot: Spot, side: Side, angle: Angle) {
  require bars.are_in_range(), 0.0 <= spot.scale <= 200.0, spot.slant.abs() <= 1.0, out.abs() <= 1e4
  require (out - spot.scale * bars.panel).abs() <= 1e-10

  spec way = travel(bars, spot, side, landing(bars, angle))
  claim (out * signed(side, angle.sin()) - way.z).abs() <= 1e-9 and is_small(way, 440.0)

  prove ((out - spot.scale * bars.panel) * angle.sin()).abs() <= 3e-10
  prove (out * angle.sin() - spot.scale * landing(bars, angle).z).abs() <= 1e-9
}

proof fn swings_with_crease(crease: Line, bars: Bars, spot: Spot, cos: F64, sin: F64) {
  require is_square(crease),
    is_turn(cos, sin),
    bars.are_in_range(),
    is_nearby(spot.point),
    0.0 <= spot.scale <= 200.0
  require (crease.offset(spot.point) - spot.scale * bars.span).abs() <= 1e-10

  spec way = carriage(bars, spot, cos, sin)
  claim is_near(swing(crease, crease.offset(spot.point), cos, sin), by_line(crease, way), 1e-9)
    and is_small(way, 440.0)

  prove is_small(swing(crease, crease.offset(spot.point) - spot.scale * bars.span, cos, sin), 3e-10)
}

// It moves it the same way in space.
proof fn moves(
  host: Frame,
  lifted: Frame,
  hinge: Line,
  cos: F64,
  sin: F64,
  point: Point,
  crease: Line,
  way: Place,
) {
  require is_square(hinge),
    is_turn(cos, sin),
    is_hinged(host, lifted, hinge, cos, sin),
    is_nearby(point)
  require is_square(crease), is_small(way, 440.0)
  require is_near(swing(hinge, hinge.offset(point), cos, sin), by_line(crease, way), 1e-9)
  claim is_moved(host.place(point), lifted.place(point), in_space(host, by_line(crease, way)))

  swung = swing(hinge, hinge.offset(point), cos, sin)
  prove is_small(by_line(crease, way), 900.0)
  prove is_small(swung, 901.0)
  hinge_proof.swings(host, lifted, hinge, cos, sin, point)
  hinge_proof.carries_near_ones(host, swung, by_line(crease, way))
  stays_in_range(host, point, swung)
  stays_in_range(lifted, point, by_line(crease, way))
  stays_in_range(host, point, by_line(crease, way))
  moves_alike(
    host.place(point),
    lifted.place(point),
    in_space(host, swung),
    in_space(host, by_line(crease, way)),
  )
}

proof fn stays_in_range(frame: Frame, point: Point, way: Place) {
  require is_nearby(point), is_small(way, 2000.0)
  claim is_small(frame.place(point), 2e5) and is_small(in_space(frame, way), 1e4)

  hinge_proof.has_unit_axes(frame)
}

proof fn moves_alike(from: Place, to: Place, rough: Place, by: Place) {
  require is_small(from, 2e5), is_small(to, 2e5), is_small(rough, 1e4), is_small(by, 1e4)
  require is_near(to, from + rough, 7.1e-5), is_near(rough, by, 4e-9)
  claim is_moved(from, to, by)
}

// One half's travel is the other's, once the crease has carried that round.
proof fn travels_agree(
  bars: Bars,
  spot: Spot,
  side: Side,
  here: Place,
  there: Place,
  angle: Angle,
) {
  require bars.are_in_range(), 0.0 <= spot.scale <= 200.0, spot.slant.abs() <= 1.0
  require is_small(here, 3.0), is_small(there, 3.0), coincide(here, there, angle)

  spec sin = signed(side, angle.sin())
  spec second = turned(travel(bars.swapped(), spot, side.opposite(), there), angle.cos(), sin)
  claim is_near(
    travel(bars, spot, side, here),
    carriage(bars, spot, angle.cos(), sin) + second,
    4.1e-5,
  )

  prove (spot.scale * spot.slant * (here.x - there.x)).abs() <= 4.05e-5
  prove (spot.scale * (here.y - (there.y * angle.cos() + there.z * angle.sin()))).abs() <= 4.05e-5
  prove (spot.scale * (here.z - (there.y * angle.sin() - there.z * angle.cos()))).abs() <= 4.05e-5
  prove is_near(
    travel(bars, spot, side, here),
    carriage(bars, spot, angle.cos(), sin) + second,
    4.1e-5,
  ) by {
    cases side
  }
}

// A sum of two moves is still their sum in space.
proof fn adds_in_space(host: Frame, crease: Line, whole: Place, a: Place, b: Place) {
  require is_square(crease),
    is_small(whole, 440.0),
    is_small(a, 440.0),
    is_small(b, 900.0),
    is_near(whole, a + b, 4.1e-5)
  claim is_near(
    in_space(host, by_line(crease, whole)),
    in_space(host, by_line(crease, a)) + in_space(host, by_line(crease, b)),
    2.2e-4,
  )
  claim is_small(in_space(host, by_line(crease, b)), 1e4)

  hinge_proof.has_unit_axes(host)
  adds_by_line(crease, whole, a, b)
  adds_by_axes(
    host.x,
    host.y,
    host.normal(),
    by_line(crease, whole),
    by_line(crease, a),
    by_line(crease, b),
  )
}

spec fn is_near_sum(whole: Place, a: Place, b: Place) -> Bool {
  is_small(whole, 2000.0)
    and is_small(a, 2000.0)
    and is_small(b, 2000.0)
    and is_near(whole, a + b, 8.3e-5)
    and (whole.z - (a.z + b.z)).abs() <= 4.1e-5
}

proof fn adds_by_line(crease: Line, whole: Place, a: Place, b: Place) {
  require is_square(crease),
    is_small(whole, 440.0),
    is_small(a, 440.0),
    is_small(b, 900.0),
    is_near(whole, a + b, 4.1e-5)
  claim is_near_sum(by_line(crease, whole), by_line(crease, a), by_line(crease, b))

  prove is_small(by_line(crease, whole - (a + b)), 8.25e-5)
}

proof fn adds_by_axes(x: Place, y: Place, z: Place, whole: Place, a: Place, b: Place) {
  require is_small(x, 1.001), is_small(y, 1.001), is_small(z, 1.001), is_near_sum(whole, a, b)
  claim is_near(
    hinge_proof.mixed(x, y, z, whole),
    hinge_proof.mixed(x, y, z, a) + hinge_proof.mixed(x, y, z, b),
    2.2e-4,
  )
  claim is_small(hinge_proof.mixed(x, y, z, b), 1e4)

  prove is_small(hinge_proof.mixed(x, y, z, whole - (a + b)), 2.1e-4)
}

// One way to the ridge is a single move, and the other is two.
proof fn arrives(
  start: Place,
  this: Place,
  between: Place,
  that: Place,
  direct: Place,
  first: Place,
  second: Place,
  second_turned: Place,
) {
  require is_moved(start, this, direct),
    is_moved(start, between, first),
    is_moved(between, that, second)
  require is_small(second_turned, 1e4),
    is_near(second, second_turned, 7.1e-5),
    is_near(direct, first + second_turned, 2.2e-4)
  claim (this - that).length() <= 0.001 and (that - this).length() <= 0.001

  prove is_near(this, that, 5.2e-4)

  is_close(this, that)
}

proof fn is_close(a: Place, b: Place) {
  require is_small(a, 2e5), is_small(b, 2e5), is_near(a, b, 5.2e-4)
  claim (a - b).length() <= 0.001 and (b - a).length() <= 0.001

  is_brief(a - b)  // The prover takes a gap and its opposite for two different numbers.
  is_brief(b - a)
}

proof fn is_brief(way: Place) {
  require is_small(way, 5.3e-4)
  claim way.length() <= 0.001
}

// A half, as it's glued and lifted.
pub spec data Leaf { host: Frame, frame: Frame, foot: Line, angle: Angle }

// `this` is the half on the given side, and the host of `that` is hinged to its host.
pub proof fn ridge_stays_joined(
  this: Leaf,
  that: Leaf,
  side: Side,
  crease: Line,
  angle: Angle,
  bars: Bars,
  spot: Spot,
) {
  require is_lifted(this.host, that.host, crease, side, angle)
  require is_lifted(this.host, this.frame, this.foot, side, this.angle)
  require is_lifted(that.host, that.frame, that.foot, side.opposite(), that.angle)
  require bars.are_in_range(),
    is_laid_out(this.foot, crease, bars, spot),
    is_laid_out(that.foot, crease, bars.swapped(), spot)
  require coincide(landing(bars, this.angle), landing(bars.swapped(), that.angle), angle)
  claim are_together(this.frame, that.frame, spot.point)
  claim are_together(that.frame, this.frame, spot.point)

  (cos, sin, point) = (angle.cos(), signed(side, angle.sin()), spot.point)
  (here, there) = (landing(bars, this.angle), landing(bars.swapped(), that.angle))
  direct = travel(bars, spot, side, here)
  first = carriage(bars, spot, cos, sin)
  second = travel(bars.swapped(), spot, side.opposite(), there)

  half_moves(this, side, crease, bars, spot)
  half_moves(that, side.opposite(), crease, bars.swapped(), spot)
  is_a_turn(angle, side)
  swings_with_crease(crease, bars, spot, cos, sin)
  moves(this.host, that.host, crease, cos, sin, point, crease, first)

  hinge_proof.turns(this.host, that.host, crease, cos, sin, second)
  travels_agree(bars, spot, side, here, there, angle)
  adds_in_space(this.host, crease, direct, first, turned(second, cos, sin))
  arrives(
    this.host.place(point),
    this.frame.place(point),
    that.host.place(point),
    that.frame.place(point),
    in_space(this.host, by_line(crease, direct)),
    in_space(this.host, by_line(crease, first)),
    in_space(that.host, by_line(crease, second)),
    in_space(this.host, by_line(crease, turned(second, cos, sin))),
  )
}

proof fn half_moves(leaf: Leaf, side: Side, crease: Line, bars: Bars, spot: Spot) {
  require is_lifted(leaf.host, leaf.frame, leaf.foot, side, leaf.angle), is_square(crease)
  require bars.are_in_range(), is_laid_out(leaf.foot, crease, bars, spot)

  spec way = travel(bars, spot, side, landing(bars, leaf.angle))
  claim is_moved(
    leaf.host.place(spot.point),
    leaf.frame.place(spot.point),
    in_space(leaf.host, by_line(crease, way)),
  )
  claim is_small(way, 440.0) and is_small(landing(bars, leaf.angle), 3.0)

  is_a_turn(leaf.angle, side)
  swings_to_landing(leaf.foot, crease, bars, spot, side, leaf.angle)
  moves(
    leaf.host,
    leaf.frame,
    leaf.foot,
    leaf.angle.cos(),
    signed(side, leaf.angle.sin()),
    spot.point,
    crease,
    way,
  )
}

// Any point of a glue line is where it is on the paper underneath.
pub proof fn foot_stays_glued(
  host: Frame,
  lifted: Frame,
  foot: Line,
  side: Side,
  angle: Angle,
  point: Point,
) {
  require is_lifted(host, lifted, foot, side, angle),
    is_nearby(point),
    foot.offset(point).abs() <= 1e-10
  claim are_together(host, lifted, point) and are_together(lifted, host, point)

  (cos, sin) = (angle.cos(), signed(side, angle.sin()))
  is_a_turn(angle, side)
  barely_swings(host, foot, foot.offset(point), cos, sin)
  hinge_proof.swings(host, lifted, foot, cos, sin, point)
  stays_in_range(host, point, vec3(0.0, 0.0, 0.0))
  stays_in_range(lifted, point, vec3(0.0, 0.0, 0.0))
  stays_put(
    host.place(point),
    lifted.place(point),
    in_space(host, swing(foot, foot.offset(point), cos, sin)),
  )
}

proof fn barely_swings(host: Frame, foot: Line, out: F64, cos: F64, sin: F64) {
  require is_square(foot), is_turn(cos, sin), out.abs() <= 1e-10
  claim is_small(in_space(host, swing(foot, out, cos, sin)), 1e-8)
}

proof fn stays_put(from: Place, to: Place, by: Place) {
  require is_small(from, 2e5), is_small(to, 2e5), is_small(by, 1e-8), is_near(to, from + by, 7.1e-5)
  claim (from - to).length() <= 0.001 and (to - from).length() <= 0.001

  is_close(from, to)
}
