import ../designs
import ./samples { clipped_tip, glued }

test "a collision is found from clear angles that are far to either side of it" {
  (model, before, after) = each(
    (glued(clipped_tip()), each(100.0, 130.0, 141.0), each(142.0, 150.0, 170.0)),
    (glued(designs.tangled_hillside().supports), each(10.0, 40.0, 70.0), each(170.0, 179.0)),
  )
  expect is_clear(model, before) and is_clear(model, after)
  expect collision_between(model, Glimpse(model, before), Glimpse(model, after)) is not none
}
