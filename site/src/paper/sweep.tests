import ../designs
import ./samples { bridge, clipped_tip, glued }

test "a collision is found from clear angles that are far to either side of it" {
  (model, before, after) = each(
    (glued(clipped_tip()), each(100.0, 130.0, 141.0), each(142.0, 150.0, 170.0)),
    (glued(designs.tangled_hillside().supports), each(10.0, 40.0, 70.0), each(170.0, 179.0)),
  )
  expect is_clear(model, before) and is_clear(model, after)
  expect collision_between(model, Glimpse(model, before), Glimpse(model, after)) is not none
}

// By hand, the roofs are level when 4 x (1 + x tan² 70°) = 1, where x is cos² of half the angle.
fn level_at() -> F64 {
  slope = F64(70.0).to_radians().tan()
  x = ((1.0 + slope * slope).sqrt() - 1.0) / (2.0 * slope * slope)
  2.0 * x.sqrt().acos().to_degrees()
}

test "roofs may come to lie flat on each other just at a step, but can't go on from there" {
  (model, flat) = (glued(bridge(at: 75)), level_at() + each(-1e-6, 0.0, 1e-6))
  [before, touching, after] = [-0.25, 0.0, 0.25].map(by => Glimpse(model, flat + by)) else {
    panic("there are three")
  }

  expect touching.is_clear() and collision_between(model, before, touching) is none
  for from in [before, touching] {
    expect collision_between(model, from, after) is some(found) and flat < found < flat + 0.002
  }
}
