import vectors { vec2, vec3 }
import ../paper/card_size { standard }
import ../paper/collision { is_clear }
import ../paper/flat { overlaps, rectangle, signed_area }
import ../paper/goal { Opening }
import ../paper/panels { base, cover }
import ../paper/pose { Pose }
import ../paper/samples { box, glued, lined_up_pleats, random_model }
import ./camera { Camera }

// Whether there's paper within a few millionths of a millimeter of a point.
fn has_paper_at(outline: [Point], point: Point) -> Bool {
  overlaps(outline.map(corner => (corner - point) * 1000.0), rectangle(0.0, 0.0, 0.002, 0.002))
}

// How far along a ray it meets a fragment, if it does.
fn hit(fragment: Fragment, frame: Frame, eye: Place, way: Place) -> F64? {
  along = (frame.origin - eye).dot(frame.normal()) / way.dot(frame.normal())
  offset = eye + way * along - frame.origin
  point = vec2(offset.dot(frame.x), offset.dot(frame.y))
  if along > 0.0 and has_paper_at(fragment.outline, point) { along } else { none }
}

test "along any ray, the last fragment drawn is the nearest" (seed: u32, turn: u8, yaw: u8) {
  expect_nearest_drawn_last(seed, turn, yaw)
}

test "a ray that skims a panel misses the piece that's glued to its far side" {
  expect_nearest_drawn_last(2, 43, 110)
}

fn expect_nearest_drawn_last(seed: u32, turn: u8, yaw: u8) {
  model = random_model(seed)
  pose = Pose(model, 20.0 + F64(turn % 150))
  eye = Camera { ..Camera.facing(Opening.flat, standard), yaw: F64(yaw) * 1.41 + 0.3 }.lens().eye
  fragments = back_to_front(model, pose.frames, eye)

  for panel in 2..model.panel_count() {
    outline = model.outline(panel)
    spot = outline[0] * 0.41 + outline[1] * 0.27 + outline[outline.size - 1] * 0.32
    way = (pose.frames[panel].place(spot) - eye).normalize_or_zero()
    hits = fragments.filter_map(it => hit(it, pose.frames[it.panel], eye, way))

    // The spot may be in a notch, but otherwise the ray has to meet some paper.
    expect hits.size > 0 or not has_paper_at(outline, spot)
    expect hits.all(along => along > hits[hits.size - 1] - 0.5)

    // No paper is lost in the splitting.
    area = fragments.filter(it => it.panel == panel).sum(it => signed_area(it.outline))
    expect area.is_near(signed_area(outline), 1e-6)
  }
}

// Whether one panel's nearest fragment is drawn after another's, in a card that's open at 90°.
fn is_drawn_over(model: Model, eye: Place, upper: Int, lower: Int) -> Bool {
  panels = back_to_front(model, Pose(model, 90.0).frames, eye).map(fragment => fragment.panel)
  panels.has(lower) and panels.last_where(panel => panel == upper or panel == lower) == upper
}

test "paper that lies flat on a panel is hidden from the panel's other side" {
  // Panel 5 lines the cover.
  lined = glued([box(0, :spine, 80, 40, 40), box(1, :on(0, :inside), 15, 40, 40)])
  expect is_drawn_over(lined, vec3(300.0, -300.0, 300.0), 5, 1)
  expect is_drawn_over(lined, vec3(-300.0, -300.0, 300.0), 1, 5)

  // Panel 6 hangs inside the first step, and rests on panel 5, which is the top of the second.
  resting = glued([
    box(0, :spine, 80, 40, 40), box(1, :spine, 80, 30, 20), box(2, :on(0, :inside), 15, 20, 20),
  ])
  expect is_drawn_over(resting, vec3(25.0, -300.0, 35.0), 6, 5)
  expect is_drawn_over(resting, vec3(25.0, -300.0, 5.0), 5, 6)
}

test "the cover hides a piece from outside, and no page hides one from inside" (
  seed: u32,
  turn: u8,
  yaw: u8,
) {
  (model, degrees) = (glued(lined_up_pleats(seed, 3)), 20.0 + F64(turn % 150))
  if not is_clear(model, degrees) { return }
  frames = Pose(model, degrees).frames
  eye = Camera { ..Camera.facing(Opening.flat, standard), yaw: F64(yaw) * 1.41 + 0.3 }.lens().eye
  is_outside = frames[cover].normal().dot(eye) > 0.0
  fragments = back_to_front(model, frames, eye)

  for panel in 2..model.panel_count() {
    // This is just above the glue line, where there's never a notch.
    spot = model.half(panel).foot.at(13.3, 2.1)
    way = (frames[panel].place(spot) - eye).normalize_or_zero()
    met = fragments
      .filter(it => hit(it, frames[it.panel], eye, way) is not none)
      .map(it => it.panel)
    expect (met.last() == cover) == (is_outside and met.has(cover))
    expect met.last() != base
  }
}
