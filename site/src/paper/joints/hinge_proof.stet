// The proof that `Frame.hinged` turns a panel about its hinge and does nothing else.
import vectors { Vec3, vec3 }
import ../flat { Line, Point }
import ../frame { Frame, Place }

pub spec fn is_near(a: Place, b: Place, limit: F64) -> Bool {
  (a.x - b.x).abs() <= limit and (a.y - b.y).abs() <= limit and (a.z - b.z).abs() <= limit
}

pub spec fn is_small(way: Place, limit: F64) -> Bool {
  way.x.abs() <= limit and way.y.abs() <= limit and way.z.abs() <= limit
}

pub fn is_nearby(point: Point) -> Bool { point.x.abs() <= 500.0 and point.y.abs() <= 500.0 }

// Whether a line's two directions are at right angles and of unit length.
pub fn is_square(line: Line) -> Bool {
  (along, out) = (line.along, line.out)
  is_nearby(line.origin)
    and along.x.abs() <= 1.001
    and along.y.abs() <= 1.001
    and out.x.abs() <= 1.001
    and out.y.abs() <= 1.001
    and (out.dot(out) - 1.0).abs() <= 1e-13
    and along.dot(out).abs() <= 1e-13
    and (along.x * along.x + out.x * out.x - 1.0).abs() <= 1e-13
    and (along.y * along.y + out.y * out.y - 1.0).abs() <= 1e-13
    and (along.x * along.y + out.x * out.y).abs() <= 1e-13
}

pub spec fn is_turn(cos: F64, sin: F64) -> Bool {
  cos.abs() <= 1.001 and sin.abs() <= 1.001 and (cos * cos + sin * sin - 1.0).abs() <= 1e-13
}

// A direction that's given in a frame's own axes, with z along its normal.
pub spec fn in_space(frame: Frame, way: Place) -> Place {
  frame.x * way.x + frame.y * way.y + frame.normal() * way.z
}

// How a point that's this far out from a hinge moves when its panel is lifted.
pub spec fn swing(hinge: Line, out: F64, cos: F64, sin: F64) -> Place {
  vec3(hinge.out.x * out * (cos - 1.0), hinge.out.y * out * (cos - 1.0), out * sin)
}

spec fn swung_x(hinge: Line, cos: F64, sin: F64) -> Place {
  vec3(1.0, 0.0, 0.0) + swing(hinge, hinge.out.x, cos, sin)
}

spec fn swung_y(hinge: Line, cos: F64, sin: F64) -> Place {
  vec3(0.0, 1.0, 0.0) + swing(hinge, hinge.out.y, cos, sin)
}

// Whether `lifted` is `host`, turned about the hinge by this angle.
pub spec fn is_hinged(host: Frame, lifted: Frame, hinge: Line, cos: F64, sin: F64) -> Bool {
  is_near(lifted.x, in_space(host, swung_x(hinge, cos, sin)), 1e-8)
    and is_near(lifted.y, in_space(host, swung_y(hinge, cos, sin)), 1e-8)
    and is_near(lifted.place(hinge.origin), host.place(hinge.origin), 1e-8)
}

pub proof fn has_unit_axes(frame: Frame) {
  claim is_small(frame.x, 1.001) and is_small(frame.y, 1.001) and is_small(frame.normal(), 1.001)
  claim (frame.normal().dot(frame.normal()) - 1.0).abs() <= 5e-10
  claim frame.normal().dot(frame.x).abs() <= 1e-13 and frame.normal().dot(frame.y).abs() <= 1e-13

  (xx, yy, xy) = (frame.x.dot(frame.x), frame.y.dot(frame.y), frame.x.dot(frame.y))
  prove is_small(frame.x, 1.001) and is_small(frame.y, 1.001)
  prove (xx * yy - xy * xy - 1.0).abs() <= 4e-10
  prove (frame.normal().dot(frame.normal()) - 1.0).abs() <= 5e-10
}

// A frame's axes keep lengths and angles.
proof fn keeps_products(frame: Frame, a: Place, b: Place) {
  require is_small(a, 1.01), is_small(b, 1.01)
  claim (in_space(frame, a).dot(in_space(frame, b)) - a.dot(b)).abs() <= 1e-9

  has_unit_axes(frame)
  expands(frame.x, frame.y, frame.normal(), a, b)
}

proof fn expands(x: Place, y: Place, z: Place, a: Place, b: Place) {
  require is_small(a, 1.01),
    is_small(b, 1.01),
    is_small(x, 1.001),
    is_small(y, 1.001),
    is_small(z, 1.001)
  require (x.dot(x) - 1.0).abs() <= 1e-10, (y.dot(y) - 1.0).abs() <= 1e-10, x.dot(y).abs() <= 1e-10
  require (z.dot(z) - 1.0).abs() <= 5e-10, z.dot(x).abs() <= 1e-13, z.dot(y).abs() <= 1e-13
  claim ((x * a.x + y * a.y + z * a.z).dot(x * b.x + y * b.y + z * b.z) - a.dot(b)).abs() <= 1e-9

  prove (a.x * b.x * (x.dot(x) - 1.0)).abs() <= 1.03e-10
  prove (a.y * b.y * (y.dot(y) - 1.0)).abs() <= 1.03e-10
  prove (a.z * b.z * (z.dot(z) - 1.0)).abs() <= 5.2e-10
  prove ((a.x * b.y + a.y * b.x) * x.dot(y)).abs() <= 2.1e-10
  prove ((a.x * b.z + a.z * b.x) * z.dot(x)).abs() <= 1e-12
  prove ((a.y * b.z + a.z * b.y) * z.dot(y)).abs() <= 1e-12
}

spec fn are_square(x: Place, y: Place, limit: F64) -> Bool {
  is_small(x, 1.01)
    and is_small(y, 1.01)
    and (x.dot(x) - 1.0).abs() <= limit
    and (y.dot(y) - 1.0).abs() <= limit
    and x.dot(y).abs() <= limit
}

proof fn swings_square(hinge: Line, cos: F64, sin: F64) {
  require is_square(hinge), is_turn(cos, sin)
  claim are_square(swung_x(hinge, cos, sin), swung_y(hinge, cos, sin), 1e-12)

  out = hinge.out
  error = (cos - 1.0) * (cos - 1.0) * (out.dot(out) - 1.0) + cos * cos + sin * sin - 1.0
  prove error.abs() <= 6e-13
  prove (out.x * out.x * error).abs() <= 7e-13
  prove (out.x * out.y * error).abs() <= 7e-13
  prove (out.y * out.y * error).abs() <= 7e-13
  (x, y) = (swung_x(hinge, cos, sin), swung_y(hinge, cos, sin))
  prove (x.dot(x) - 1.0).abs() <= 1e-12 and (y.dot(y) - 1.0).abs() <= 1e-12
  prove (x.dot(y) - out.x * out.y * error).abs() <= 1e-13
  prove x.dot(y).abs() <= 1e-12
  is_short(x)
  is_short(y)
}

proof fn is_short(way: Place) {
  require is_small(way, 10.0), way.dot(way) <= 1.001
  claim is_small(way, 1.001)
}

proof fn normalizes(way: Place) {
  require is_small(way, 1.02), (way.dot(way) - 1.0).abs() <= 2e-9

  spec unit = way.normalize_or_zero()
  claim is_near(unit, way, 1.1e-9)
  claim (unit.dot(unit) - 1.0).abs() <= 1e-14
}

// Truing up axes that were nearly square hardly moves them.
proof fn trues_up(rough_x: Place, rough_y: Place) {
  require are_square(rough_x, rough_y, 1.1e-9)

  spec x = rough_x.normalize_or_zero()
  spec y = (rough_y - x * x.dot(rough_y)).normalize_or_zero()
  claim is_near(x, rough_x, 9e-9) and is_near(y, rough_y, 9e-9)

  normalizes(rough_x)
  leans_little(rough_x, x, rough_y)
  upright = rough_y - x * x.dot(rough_y)
  normalizes(upright)
  adds_up(y, upright, rough_y, 1.1e-9, 5e-9, 9e-9)
}

proof fn leans_little(rough_x: Place, x: Place, y: Place) {
  require are_square(rough_x, y, 1.1e-9), is_near(x, rough_x, 1.1e-9), is_small(x, 1.02)

  spec upright = y - x * x.dot(y)
  claim is_near(upright, y, 5e-9) and (upright.dot(upright) - 1.0).abs() <= 2e-9

  prove (x - rough_x).dot(y).abs() <= 3.4e-9
  prove x.dot(y).abs() <= 4.6e-9
  stays_unit(x, y, x.dot(y))
}

proof fn stays_unit(x: Place, y: Place, lean: F64) {
  require is_small(x, 1.02), is_small(y, 1.01), (y.dot(y) - 1.0).abs() <= 1.1e-9
  require lean.abs() <= 4.6e-9, x.dot(y).abs() <= 4.6e-9
  claim ((y - x * lean).dot(y - x * lean) - 1.0).abs() <= 2e-9
}

spec fn rough_axis(host: Frame, hinge: Line, cos: F64, sin: F64, along: F64, out: F64) -> Place {
  host.direction(hinge.along) * along
    + (host.direction(hinge.out) * cos + host.normal() * sin) * out
}

// Before they're trued up, the axes in `hinged` are the host's, swung about the hinge.
proof fn roughs_out(host: Frame, hinge: Line, cos: F64, sin: F64) {
  require is_square(hinge), is_turn(cos, sin)
  claim is_near(
    rough_axis(host, hinge, cos, sin, hinge.along.x, hinge.out.x),
    in_space(host, swung_x(hinge, cos, sin)),
    1e-12,
  )
  claim is_near(
    rough_axis(host, hinge, cos, sin, hinge.along.y, hinge.out.y),
    in_space(host, swung_y(hinge, cos, sin)),
    1e-12,
  )

  (along, out) = (hinge.along, hinge.out)
  prove is_small(host.x * (along.x * along.x + out.x * out.x - 1.0), 3e-13)
  prove is_small(host.y * (along.y * along.y + out.y * out.y - 1.0), 3e-13)
  prove is_small(host.x * (along.x * along.y + out.x * out.y), 3e-13)
  prove is_small(host.y * (along.x * along.y + out.x * out.y), 3e-13)
}

proof fn stays_square(a: Place, b: Place, x: Place, y: Place) {
  require is_small(x, 4.0), is_small(y, 4.0), is_near(a, x, 1e-12), is_near(b, y, 1e-12)
  require (x.dot(x) - 1.0).abs() <= 1.01e-9,
    (y.dot(y) - 1.0).abs() <= 1.01e-9,
    x.dot(y).abs() <= 1.01e-9
  claim are_square(a, b, 1.1e-9)

  is_short(x)
  is_short(y)
}

// This is the file's first result, and `swings` and `turns` say what follows from it.
pub proof fn hinges(host: Frame, hinge: Line, cos: F64, sin: F64) {
  require is_turn(cos, sin)
  claim if is_square(hinge) {
    if host.hinged(hinge, cos, sin) returns lifted { is_hinged(host, lifted, hinge, cos, sin) }
  }

  if is_square(hinge) { hinges_squarely(host, hinge, cos, sin) }
}

proof fn hinges_squarely(host: Frame, hinge: Line, cos: F64, sin: F64) {
  require is_square(hinge), is_turn(cos, sin)
  claim if host.hinged(hinge, cos, sin) returns lifted { is_hinged(host, lifted, hinge, cos, sin) }

  (x, y) = (swung_x(hinge, cos, sin), swung_y(hinge, cos, sin))
  rough_x = rough_axis(host, hinge, cos, sin, hinge.along.x, hinge.out.x)
  rough_y = rough_axis(host, hinge, cos, sin, hinge.along.y, hinge.out.y)
  has_unit_axes(host)
  swings_square(hinge, cos, sin)
  keeps_products(host, x, x)
  keeps_products(host, y, y)
  keeps_products(host, x, y)
  roughs_out(host, hinge, cos, sin)
  stays_square(rough_x, rough_y, in_space(host, x), in_space(host, y))
  trues_up(rough_x, rough_y)
  if host.hinged(hinge, cos, sin) returns lifted {
    prove identical(lifted.x, rough_x.normalize_or_zero())
    prove is_near(lifted.x, rough_x, 9e-9)
    prove is_near(lifted.y, rough_y, 9e-9)
    adds_up(lifted.x, rough_x, in_space(host, x), 9e-9, 1e-12, 1e-8)
    adds_up(lifted.y, rough_y, in_space(host, y), 9e-9, 1e-12, 1e-8)
    keeps_origin(host.place(hinge.origin), lifted, hinge.origin)
  }
}

proof fn keeps_origin(spot: Place, lifted: Frame, point: Point) {
  require is_nearby(point), is_small(spot, 2e5)
  require lifted.origin == spot - lifted.x * point.x - lifted.y * point.y
  claim is_near(lifted.place(point), spot, 1e-8)
}

// Two small gaps in a row make a small gap.
proof fn adds_up(a: Place, b: Place, c: Place, first: F64, second: F64, total: F64) {
  require is_small(a, 1e6), is_small(b, 1e6), is_small(c, 1e6)
  require 0.0 <= first <= 1.0, 0.0 <= second <= 1.0, first + second + 1e-12 <= total <= 1.0
  require is_near(a, b, first), is_near(b, c, second)
  claim is_near(a, c, total)
}

// A lifted panel's points are where its host's are, but for their swing about the hinge.
pub proof fn swings(host: Frame, lifted: Frame, hinge: Line, cos: F64, sin: F64, point: Point) {
  require is_square(hinge),
    is_turn(cos, sin),
    is_hinged(host, lifted, hinge, cos, sin),
    is_nearby(point)

  spec moved = in_space(host, swing(hinge, hinge.offset(point), cos, sin))
  claim is_near(lifted.place(point), host.place(point) + moved, 7.1e-5)

  way = Vec3.of(point - hinge.origin, 0.0)
  has_unit_axes(host)
  has_unit_axes(lifted)
  turns_axes(host, lifted, hinge, cos, sin, way)
  steps_from(lifted, hinge.origin, point)
  swings_from(host, hinge, cos, sin, point)
  sums_near_ones(
    lifted.place(point),
    lifted.place(hinge.origin),
    in_space(lifted, way),
    host.place(point) + moved,
    host.place(hinge.origin),
    in_space(host, swung(hinge, cos, sin, way)),
  )
}

proof fn steps_from(frame: Frame, start: Point, point: Point) {
  require is_nearby(start), is_nearby(point)
  claim is_near(
    frame.place(point),
    frame.place(start) + in_space(frame, Vec3.of(point - start, 0.0)),
    1e-8,
  )
}

proof fn swings_from(host: Frame, hinge: Line, cos: F64, sin: F64, point: Point) {
  require is_square(hinge), is_turn(cos, sin), is_nearby(point)

  spec moved = in_space(host, swing(hinge, hinge.offset(point), cos, sin))
  spec way = swung(hinge, cos, sin, Vec3.of(point - hinge.origin, 0.0))
  claim is_near(host.place(point) + moved, host.place(hinge.origin) + in_space(host, way), 1e-8)
}

proof fn sums_near_ones(this: Place, a: Place, b: Place, that: Place, c: Place, d: Place) {
  require is_small(this, 1e6),
    is_small(a, 1e6),
    is_small(b, 1e6),
    is_small(that, 1e6),
    is_small(c, 1e6),
    is_small(d, 1e6)
  require is_near(this, a + b, 1e-8),
    is_near(that, c + d, 1e-8),
    is_near(a, c, 1e-8),
    is_near(b, d, 7.02e-5)
  claim is_near(this, that, 7.1e-5)
}

// A direction that's given along a line, out from it, and up from the paper.
pub spec fn by_line(line: Line, way: Place) -> Place {
  vec3(line.along.x * way.x + line.out.x * way.y, line.along.y * way.x + line.out.y * way.y, way.z)
}

pub spec fn turned(way: Place, cos: F64, sin: F64) -> Place {
  vec3(way.x, way.y * cos - way.z * sin, way.y * sin + way.z * cos)
}

spec fn swung_z(hinge: Line, cos: F64, sin: F64) -> Place {
  vec3(-hinge.out.x * sin, -hinge.out.y * sin, cos)
}

proof fn keeps_crosses(frame: Frame, a: Place, b: Place) {
  require is_small(a, 1.01), is_small(b, 1.01)
  claim is_near(in_space(frame, a).cross(in_space(frame, b)), in_space(frame, a.cross(b)), 1e-9)

  (x, y, c) = (frame.x, frame.y, a.cross(b))
  has_unit_axes(frame)
  prove is_small((x * (y.dot(y) - 1.0) - y * x.dot(y)) * c.x, 4.2e-10)
  prove is_small((y * (x.dot(x) - 1.0) - x * x.dot(y)) * c.y, 4.2e-10)
}

proof fn crosses_swings(hinge: Line, cos: F64, sin: F64) {
  require is_square(hinge), is_turn(cos, sin)
  claim is_near(
    swung_x(hinge, cos, sin).cross(swung_y(hinge, cos, sin)),
    swung_z(hinge, cos, sin),
    1e-12,
  )

  prove ((cos - 1.0) * (hinge.out.dot(hinge.out) - 1.0)).abs() <= 3e-13
}

proof fn crosses_near_ones(x: Place, y: Place, a: Place, b: Place) {
  require is_small(x, 1.001), is_small(y, 1.001), is_near(x, a, 1e-8), is_near(y, b, 1e-8)
  require is_small(a, 4.0), is_small(b, 4.0)
  claim is_near(x.cross(y), a.cross(b), 4.1e-8)

  prove is_small(x.cross(y - b), 2.01e-8)
  prove is_small(b, 1.002)
  prove is_small((x - a).cross(b), 2.01e-8)
}

pub proof fn carries_near_ones(frame: Frame, a: Place, b: Place) {
  require is_small(a, 3000.0), is_small(b, 3000.0), is_near(a, b, 1e-9)
  claim is_near(in_space(frame, a), in_space(frame, b), 4e-9)

  has_unit_axes(frame)
  mixes_near_ones(frame.x, frame.y, frame.normal(), a, b)
}

proof fn mixes_near_ones(x: Place, y: Place, z: Place, a: Place, b: Place) {
  require is_small(x, 1.001), is_small(y, 1.001), is_small(z, 1.001)
  require is_small(a, 3000.0), is_small(b, 3000.0), is_near(a, b, 1e-9)
  claim is_near(mixed(x, y, z, a), mixed(x, y, z, b), 4e-9)
}

pub spec fn mixed(x: Place, y: Place, z: Place, by: Place) -> Place {
  x * by.x + y * by.y + z * by.z
}

proof fn mixes_near_axes(x: Place, y: Place, z: Place, a: Place, b: Place, c: Place, way: Place) {
  require is_small(x, 1.001), is_small(y, 1.001), is_small(z, 1.001), is_small(way, 1000.0)
  require is_small(a, 4.0), is_small(b, 4.0), is_small(c, 4.0)
  require is_near(x, a, 1e-8), is_near(y, b, 1e-8), is_near(z, c, 5e-8)
  claim is_near(mixed(x, y, z, way), mixed(a, b, c, way), 7.01e-5)
}

proof fn is_linear(x: Place, y: Place, z: Place, a: Place, b: Place, c: Place, way: Place) {
  require is_small(x, 1.001), is_small(y, 1.001), is_small(z, 1.001), is_small(way, 1000.0)
  require is_small(a, 1.01), is_small(b, 1.01), is_small(c, 1.01)
  claim is_near(
    mixed(mixed(x, y, z, a), mixed(x, y, z, b), mixed(x, y, z, c), way),
    mixed(x, y, z, mixed(a, b, c, way)),
    1e-9,
  )
}

// The normal swings with the two axes, and doesn't flip over.
proof fn turns_normal(host: Frame, lifted: Frame, hinge: Line, cos: F64, sin: F64) {
  require is_square(hinge), is_turn(cos, sin), is_hinged(host, lifted, hinge, cos, sin)
  claim is_near(lifted.normal(), in_space(host, swung_z(hinge, cos, sin)), 5e-8)

  (x, y, z) = (swung_x(hinge, cos, sin), swung_y(hinge, cos, sin), swung_z(hinge, cos, sin))
  has_unit_axes(host)
  has_unit_axes(lifted)
  swings_square(hinge, cos, sin)
  crosses_near_ones(lifted.x, lifted.y, in_space(host, x), in_space(host, y))
  keeps_crosses(host, x, y)
  crosses_swings(hinge, cos, sin)
  carries_near_ones(host, x.cross(y), z)
  crossed = in_space(host, x).cross(in_space(host, y))
  adds_up(crossed, in_space(host, x.cross(y)), in_space(host, z), 1e-9, 4e-9, 6e-9)
  adds_up(lifted.normal(), crossed, in_space(host, z), 4.1e-8, 6e-9, 5e-8)
}

spec fn swung(hinge: Line, cos: F64, sin: F64, way: Place) -> Place {
  swung_x(hinge, cos, sin) * way.x
    + swung_y(hinge, cos, sin) * way.y
    + swung_z(hinge, cos, sin) * way.z
}

proof fn turns_axes(host: Frame, lifted: Frame, hinge: Line, cos: F64, sin: F64, way: Place) {
  require is_square(hinge),
    is_turn(cos, sin),
    is_hinged(host, lifted, hinge, cos, sin),
    is_small(way, 1000.0)
  claim is_near(in_space(lifted, way), in_space(host, swung(hinge, cos, sin, way)), 7.02e-5)

  (x, y, z) = (swung_x(hinge, cos, sin), swung_y(hinge, cos, sin), swung_z(hinge, cos, sin))
  (a, b, c) = (in_space(host, x), in_space(host, y), in_space(host, z))
  has_unit_axes(host)
  has_unit_axes(lifted)
  swings_square(hinge, cos, sin)
  turns_normal(host, lifted, hinge, cos, sin)
  mixes_near_axes(lifted.x, lifted.y, lifted.normal(), a, b, c, way)
  is_linear(host.x, host.y, host.normal(), x, y, z, way)
  adds_up(
    in_space(lifted, way),
    mixed(a, b, c, way),
    in_space(host, swung(hinge, cos, sin, way)),
    7.01e-5,
    1e-9,
    7.02e-5,
  )
}

proof fn turns_by_line(hinge: Line, cos: F64, sin: F64, way: Place) {
  require is_square(hinge), is_turn(cos, sin), is_small(way, 440.0)
  claim is_near(
    swung(hinge, cos, sin, by_line(hinge, way)),
    by_line(hinge, turned(way, cos, sin)),
    1e-9,
  )

  error = way.x * hinge.along.dot(hinge.out) + way.y * (hinge.out.dot(hinge.out) - 1.0)
  prove error.abs() <= 1e-10
  prove is_small(swing(hinge, error, cos, sin), 3e-10)
}

// A lifted panel's directions are its host's, turned about the hinge.
pub proof fn turns(host: Frame, lifted: Frame, hinge: Line, cos: F64, sin: F64, way: Place) {
  require is_square(hinge),
    is_turn(cos, sin),
    is_hinged(host, lifted, hinge, cos, sin),
    is_small(way, 440.0)
  claim is_near(
    in_space(lifted, by_line(hinge, way)),
    in_space(host, by_line(hinge, turned(way, cos, sin))),
    7.1e-5,
  )

  (rough, exact) =
    (swung(hinge, cos, sin, by_line(hinge, way)), by_line(hinge, turned(way, cos, sin)))
  turns_axes(host, lifted, hinge, cos, sin, by_line(hinge, way))
  turns_by_line(hinge, cos, sin, way)
  prove is_small(exact, 2000.0)
  prove is_small(rough, 2001.0)
  carries_near_ones(host, rough, exact)
  adds_up(
    in_space(lifted, by_line(hinge, way)),
    in_space(host, rough),
    in_space(host, exact),
    7.02e-5,
    4e-9,
    7.1e-5,
  )
}
