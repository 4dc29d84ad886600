import vectors { vec2, vec3 }
import ./card_size { CardSize, standard }
import ./collision/kinds { Kind }
import ./flat { Point, edges, middle }
import ./frame { Place }
import ./goal { Goal }
import ./samples { box, bridge, flipped, glued, lined_up_pleats, random_bridge, random_model }
import ./support { Support }
import ./trial { Trial }

fn pairs(model: Model, degrees: F64) -> List<(Int, Int)> {
  cuts_and_tangles(model, Pose(model, degrees).frames).map(it => (it.first, it.second))
}

test "a tall step and a deep one cut each other where they overlap" {
  model = glued([box(0, :spine, 80, 20, 40), box(1, :spine, 100, 40, 20)])
  [collision] = cuts_and_tangles(model, Pose(model, 90.0).frames) else {
    panic("expected one collision")
  }

  expect (collision.first, collision.second) == (2, 5)
  middle = collision.from.mix(collision.to, 0.5)
  expect (middle.x.round(), middle.y.round(), middle.z.round()) == (20.0, 90.0, 20.0)
  expect (collision.to - collision.from).length().is_near(10.0, 1e-3)
}

test "steps that are side by side, nested or stacked don't collide" {
  degrees = each(0.0, 0.25, 45.0, 90.0, 180.0)
  neighbor = each(
    box(1, :spine, 110, 40, 20),
    box(1, :spine, 80, 10, 10),
    box(1, :on(0, :base_foot), 15, 20, 40),
    box(1, :on(0, :inside), 15, 10, 10),
  )
  expect pairs(glued([box(0, :spine, 80, 20, 40), neighbor]), degrees) == []
}

test "paper may pass through the hole that a gable leaves in a roof" {
  house = Support { ..box(0, :spine, 80, 50, 20, width: 60), cut: :house }.turned(:height, 30)
  chimney = box(1, :spine, 80, 42, 30, width: 12)
  expect pairs(glued([house, chimney]), 90.0) == []
  expect pairs(glued([Support { ..house, cut: :block }, chimney]), 90.0) == [(3, 4)]
}

// A plainer test of a collision: an edge of one panel goes through the inside of the other.
fn pierces(model: Model, frames: [Frame], needle: Int, cloth: Int) -> Bool {
  frame = frames[cloth]
  edges(model.outline(needle)).any(edge => {
    from = frames[needle].place(edge.from) - frame.origin
    to = frames[needle].place(edge.to) - frame.origin
    (a, b) = (from.dot(frame.normal()), to.dot(frame.normal()))
    if a.abs() < 0.01 or b.abs() < 0.01 or a * b > 0.0 { return false }
    hole = from.mix(to, a / (a - b))
    is_well_inside(model.outline(cloth), vec2(hole.dot(frame.x), hole.dot(frame.y)))
  })
}

fn distance_to_edge(polygon: [Point], point: Point) -> F64 {
  var nearest = F64.infinity()
  for edge in edges(polygon) {
    way = edge.to - edge.from
    foot = edge.from + way * ((point - edge.from).dot(way) / way.dot(way)).clamp(0.0, 1.0)
    nearest = min(nearest, (point - foot).length())
  }

  nearest
}

fn is_inside(polygon: [Point], point: Point) -> Bool {
  turning = edges(polygon).sum(edge => {
    (a, b) = (edge.from - point, edge.to - point)
    a.cross(b).atan2(a.dot(b))
  })

  turning.abs() > 3.0
}

fn is_well_inside(polygon: [Point], point: Point) -> Bool {
  is_inside(polygon, point) and distance_to_edge(polygon, point) > 0.5
}

test "every piercing is found, and every collision is on both panels" (
  seed: u32,
  turn: u16,
  on: CardSize,
) {
  model = random_model(seed, on: on)
  frames = Pose(model, F64(turn % 721) / 4.0).frames
  found = cuts_and_tangles(model, frames)
  for second in 0..frames.size {
    for first in 0..second {
      if pierces(model, frames, first, second) or pierces(model, frames, second, first) {
        expect found.any(it => it.first == first and it.second == second)
      }
    }
  }

  for collision in found {
    for panel in [collision.first, collision.second] {
      (frame, outline) = (frames[panel], model.outline(panel))
      offset = collision.from.mix(collision.to, 0.5) - frame.origin
      point = vec2(offset.dot(frame.x), offset.dot(frame.y))
      expect offset.dot(frame.normal()).abs() < 0.001
      expect is_inside(outline, point) or distance_to_edge(outline, point) < 0.01
    }
  }
}

// Where a place is as a panel sees it, with z for its height above the paper.
fn seen_from(frame: Frame, place: Place) -> Place {
  offset = place - frame.origin
  vec3(offset.dot(frame.x), offset.dot(frame.y), offset.dot(frame.normal()))
}

// Whether a dot on one panel goes from one side of another to its other side, and not round an
// edge. It knows nothing of cuts, or of how long the dot takes or lies on the paper.
fn goes_through(model: Model, poses: [Pose], panel: Int, dot: Point, cloth: Int) -> Bool {
  var last: Place? = none
  for pose in poses {
    now = seen_from(pose.frames[cloth], pose.frames[panel].place(dot))
    if now.z.abs() < 1e-6 { continue }
    if last is some(was) and was.z * now.z < 0.0 {
      outline = model.outline(cloth)
      if [was, now].all(it => is_well_inside(outline, vec2(it.x, it.y))) { return true }
    }

    last = now
  }

  false
}

// Dots that are just inside each of a panel's corners and edges, and halfway to its middle.
fn dots(outline: [Point]) -> List<Point> {
  center = middle(outline)
  edges(outline)
    .flat_map(edge => [edge.from, edge.from.mix(edge.to, 0.5)].map(it => it))
    .flat_map(point => [0.05, 0.5].map(inward => point.mix(center, inward)))
    .filter(point => is_well_inside(outline, point))
}

test "no dot on the paper goes through a panel as far as the card can be pulled" (seed: u32) {
  set_time_limit(120s)
  for model in [random_bridge(seed), random_model(seed, 3), glued(lined_up_pleats(seed, 3))] {
    jam = Trial(model, Goal { opening: :flat }).jam
    poses = List.filled_by(((jam?.step else 721) + 3) / 4, angle => Pose(model, F64(angle)))
    for panel in 0..model.panel_count() {
      for dot in dots(model.outline(panel)) {
        for cloth in 0..model.panel_count() {
          expect not goes_through(model, poses, panel, dot, cloth)
        }
      }
    }
  }
}

test "where a card jams with nothing cut, paper does go through paper" (seed: u32) {
  model = random_bridge(seed)
  jam = Trial(model, Goal { opening: :flat }).jam else return
  if not pairs(model, jam.degrees).is_empty() { return }
  poses = [-0.01, 0.0].map(back => Pose(model, jam.degrees + back))
  for collision in collisions_at(model, jam.degrees) {
    place = collision.from.mix(collision.to, 0.5)
    for (panel, cloth) in [
      (collision.first, collision.second),
      (collision.second, collision.first),
    ] {
      seen = seen_from(poses[1].frames[panel], place)
      (dot, outline) = (vec2(seen.x, seen.y), model.outline(panel))
      expect seen.z.abs() < 0.01 and is_inside(outline, dot)
      heights = poses.map(pose => seen_from(pose.frames[cloth], pose.frames[panel].place(dot)).z)
      expect heights[0] * heights[1] < 0.0
    }
  }
}

test "each kind of collision is among those at an angle, and a pose alone shows all but a press" {
  (outer, standing) = (box(0, :spine, 80, 40, 40, width: 60), box(2, :spine, 80, 20, 20))
  (kind, model) = each(
    (Kind.cut, glued([box(0, :spine, 80, 20, 40), box(1, :spine, 100, 40, 20)])),
    (Kind.tangle, glued([outer, box(1, :on(0, :inside), 30, 40, 40, width: 60), standing])),
    (Kind.press, glued(bridge())),
  )
  jam = Trial(model, Goal { opening: :flat }).jam else panic("it should jam")
  found = collisions_at(model, jam.degrees)
  expect not found.is_empty() and found.all(it => it.kind == kind)
  expect cuts_and_tangles(model, Pose(model, jam.degrees).frames)
    == found.filter(it => it.kind != :press)
}

test "a corner that has only just gone through the base is found" {
  expect pairs(random_model(874746642), 2.25).has((0, 8))
}

test "a piece that stands through a lining hits the lining, whichever was glued first" {
  (outer, standing) = (box(0, :spine, 80, 40, 40, width: 60), box(2, :spine, 80, 20, 20))
  lining = box(1, :on(0, :inside), 30, 40, 40, width: 60)
  expect pairs(glued([outer, lining, standing]), 90.0) == [(4, 6), (5, 7)]
  expect pairs(glued([outer, standing, lining]), 90.0).sorted() == [(4, 6), (5, 7)]
}

test "a trim can't get out through a ridge that it's nested in" {
  // The third piece doubles back, and lies against both halves of the first. It has two teeth.
  under = [box(0, :spine, 80, 20, 40), box(1, :on(0, :inside), 15, 20, 20)]
  nested = flipped(box(2, :on(1, :inside), 15, 20, 20))
  expect pairs(glued(under + [nested]), 90.0) == []
  expect pairs(glued(under + [Support { ..nested, cut: :rampart }]), 90.0) == [(2, 7), (2, 7)]
}

test "layers that only come close, in a card that's all but shut, don't collide" {
  expect pairs(random_model(23531, 5), each(0.0005, 0.001, 0.002, 0.01)) == []
}

// At a right angle, every panel of a plain pleat is level or upright.
fn has_panels_in_one_plane(frames: [Frame]) -> Bool {
  for i, a in frames {
    for b in frames[..i] {
      is_parallel = a.normal().dot(b.normal()).abs() > 0.5
      if is_parallel and a.normal().dot(a.origin - b.origin).abs() < 0.5 { return true }
    }
  }

  false
}

// Whether the rest can be glued within 1 mm of their sizes, with air between all their panels.
fn can_be_eased_apart(model: Model, rest: [Support]) -> Bool {
  next = rest.first() else return true
  for base in -1..=1 {
    for cover in -1..=1 {
      var eased = model
      nudged = next.turned(:base_side, next.sizes.base_side + base)
      eased.glue(nudged.turned(:cover_side, next.sizes.cover_side + cover)) catch _ { continue }
      frames = Pose(eased, 90.0).frames
      is_airy = not has_panels_in_one_plane(frames) and cuts_and_tangles(eased, frames).is_empty()
      if is_airy and can_be_eased_apart(eased, rest[1..]) { return true }
    }
  }

  false
}

// Real paper has to be on one side or the other of what it lies on. A millimeter is room enough
// for three pieces, but not for four.
test "pleats that touch are clear exactly when they can be eased apart" (seed: u32) {
  set_time_limit(120s)
  for variant in 0..10 {
    supports = lined_up_pleats(seed +% u32(variant), 3)
    expect pairs(glued(supports), 90.0).is_empty() == can_be_eased_apart(Model(standard), supports)
  }
}
