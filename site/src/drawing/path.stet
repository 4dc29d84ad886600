// Writes SVG path data.
import ../paper/flat { Point, Polygon, Segment }

pub fn of_polygons(polygons: [Polygon]) -> Text {
  var path = ""
  for polygon in polygons {
    for i, corner in polygon { path.add("{if i == 0 { "M" } else { "L" }}{pair(corner)}") }
    if not polygon.is_empty() { path.add("Z") }
  }

  path
}

pub fn of_segments(segments: [Segment]) -> Text {
  segments.map(segment => "M{pair(segment.from)}L{pair(segment.to)}").join("")
}

fn pair(point: Point) -> Text { "{point.x.to_fixed(2)} {point.y.to_fixed(2)}" }
