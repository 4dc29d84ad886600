import ../paper/flat { overlaps, rectangle, signed_area }
import ../paper/goal { Opening }
import ../paper/pose { Pose }
import ../paper/samples { random_model }
import ./camera { Camera }

// How far along a ray it meets a fragment, if it does.
fn hit(fragment: Fragment, frame: Frame, eye: Place, way: Place) -> F64? {
  along = (frame.origin - eye).dot(frame.normal()) / way.dot(frame.normal())
  offset = eye + way * along - frame.origin
  dot = rectangle(offset.dot(frame.x), offset.dot(frame.y), 0.002, 0.002)
  if along > 0.0 and overlaps(fragment.outline, dot) { along } else { none }
}

test "along any ray, the last fragment drawn is the nearest" (seed: u32, turn: u8, yaw: u8) {
  model = random_model(seed)
  pose = Pose(model, 20.0 + F64(turn % 150))
  eye = Camera { ..Camera.facing(Opening.flat), yaw: F64(yaw) * 1.41 + 0.3 }.lens().eye
  fragments = back_to_front(model, pose.frames, eye)

  for panel in 2..model.panel_count() {
    outline = model.outline(panel)
    spot = outline[0] * 0.41 + outline[1] * 0.27 + outline[outline.size - 1] * 0.32
    way = (pose.frames[panel].place(spot) - eye).normalize_or_zero()
    hits = fragments.filter_map(it => hit(it, pose.frames[it.panel], eye, way))

    // The spot may be in a notch, but otherwise the ray has to meet some paper.
    expect hits.size > 0 or not overlaps(outline, rectangle(spot.x, spot.y, 0.002, 0.002))
    expect hits.all(along => along > hits[hits.size - 1] - 0.5)

    // No paper is lost in the splitting.
    area = fragments.filter(it => it.panel == panel).sum(it => signed_area(it.outline))
    expect area.is_near(signed_area(outline), 1e-6)
  }
}
