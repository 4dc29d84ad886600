// A square of 30 with a slot from (10, 10) to (20, 30).
fn slotted() -> Polygon {
  corners = [(0, 0), (30, 0), (30, 30), (20, 30), (20, 10), (10, 10), (10, 30), (0, 30)]
  corners.map(((x, y)) => vec2(F64(x), F64(y)))
}

test "clipping keeps the right area, even in two pieces" {
  above = Line.through(vec2(0.0, 20.0), vec2(1.0, 20.0))
  expect signed_area(slotted()) == 700.0
  expect signed_area(clip(slotted(), above)) == 200.0
}

test "paper doesn't cover a tab that bridges a slot, though it's under all four corners" {
  expect not covers(slotted(), rectangle(5.0, 15.0, 20.0, 5.0))
  expect covers(slotted(), rectangle(0.0, 0.0, 30.0, 10.0))
  expect covers(slotted().reversed(), rectangle(0.0, 0.0, 30.0, 10.0).reversed())
}

test "shapes that only touch don't overlap" {
  expect not overlaps(slotted(), rectangle(10.0, 10.0, 10.0, 20.0))
  expect overlaps(slotted(), rectangle(10.0, 9.9, 10.0, 20.0))
}

test "a segment is cut where it crosses the line" {
  right = Line.through(vec2(4.0, 1.0), vec2(4.0, 0.0))
  segment = Segment { from: vec2(0.0, 0.0), to: vec2(8.0, 2.0) }
  expect segment.clip(right) == Segment { from: vec2(4.0, 1.0), to: vec2(8.0, 2.0) }
  expect Segment { from: vec2(0.0, 0.0), to: vec2(3.0, 2.0) }.clip(right) is none
}
