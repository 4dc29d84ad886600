// Geometry in the plane of a sheet of paper, in millimeters.
import vectors { Vec2, vec2 }

pub type Point = Vec2<F64>
pub type Polygon = List<Point>
pub data Segment { from: Point, to: Point }

// A line that knows one side from the other. `along` and `out` are unit vectors at right angles.
pub data Line { origin: Point, along: Point, out: Point }

// The line through two points, with `out` to the left of the way from the first to the second.
pub fn Line.through(from: Point, to: Point) -> Line {
  along = (to - from).normalize_or_zero()
  Line { origin: from, along, out: along.perpendicular() }
}

pub fn Line.at(self, along: F64, out: F64) -> Point { @origin + @along * along + @out * out }
pub fn Line.offset(self, point: Point) -> F64 { (point - @origin).dot(@out) }

pub fn rectangle(x: F64, y: F64, width: F64, height: F64) -> Polygon {
  [vec2(x, y), vec2(x + width, y), vec2(x + width, y + height), vec2(x, y + height)]
}

pub fn edges(polygon: [Point]) -> List<Segment> {
  List.filled_by(polygon.size, i => Segment {
    from: polygon[i],
    to: polygon[(i + 1) % polygon.size],
  })
}

// This is positive if the corners go counterclockwise.
pub fn signed_area(polygon: [Point]) -> F64 {
  var twice = 0.0
  for i, corner in polygon { twice += corner.cross(polygon[(i + 1) % polygon.size]) }
  twice / 2.0
}

pub fn counterclockwise(polygon: [Point]) -> Polygon {
  if signed_area(polygon) < 0.0 { polygon.reversed() } else { polygon }
}

// The average of the corners, which is inside a convex polygon.
pub fn middle(polygon: [Point]) -> Point {
  var total = vec2(0.0, 0.0)
  for corner in polygon { total += corner }
  total / F64(polygon.size)
}

// The part of a polygon on the line's `out` side. If that's in several pieces, they're joined by
// slivers with no area.
pub fn clip(polygon: [Point], line: Line) -> Polygon {
  var kept = List<Point>()
  for i, from in polygon {
    to = polygon[(i + 1) % polygon.size]
    (a, b) = (line.offset(from), line.offset(to))
    if a >= 0.0 { kept.push(from) }
    if (a >= 0.0) != (b >= 0.0) { kept.push(from.mix(to, a / (a - b))) }
  }

  kept
}

pub fn Segment.lies_on(self, line: Line) -> Bool {
  line.offset(@from).abs() < 1e-6 and line.offset(@to).abs() < 1e-6
}

pub fn Segment.clip(self, line: Line) -> Segment? {
  (a, b) = (line.offset(@from), line.offset(@to))
  if a >= 0.0 and b >= 0.0 { return self }
  if a < 0.0 and b < 0.0 { return none }
  crossing = @from.mix(@to, a / (a - b))
  if a >= 0.0 { Segment { from: @from, to: crossing } } else { Segment { from: crossing, to: @to } }
}

// The part of any polygon that's inside a convex one.
pub fn intersection(polygon: [Point], convex: [Point]) -> Polygon {
  var kept: Polygon = polygon
  for edge in edges(counterclockwise(convex)) {
    kept = clip(kept, Line.through(edge.from, edge.to))
  }

  kept
}

// An area that's smaller than this, in square millimeters, is put down to rounding.
const speck = 1e-6

pub fn overlaps(polygon: [Point], convex: [Point]) -> Bool {
  signed_area(intersection(polygon, convex)).abs() > speck
}

pub fn covers(polygon: [Point], convex: [Point]) -> Bool {
  signed_area(intersection(polygon, convex)).abs() >= signed_area(convex).abs() - speck
}
