import ../paper/samples { box, glued, peak }
import ./camera { Camera }

test "a pleat's foot goes to the spot on the base that's under the pointer" {
  step = box(0, :spine, 80, 20, 50)
  (model, lens) = (glued([step]), Camera.facing(:upright, standard).lens())
  moved =
    dragged(model, Pose(model, 90.0), lens, step, :base_foot, lens.project(vec3(55.0, 40.0, 0.0)))
  expect moved == box(0, :spine, 40, 55, 50)
}

test "a V-fold's tip and glue lines follow the pointer, as far as their limits" {
  hill = peak(0, :spine, 100, 50)
  (model, lens) = (glued([hill]), Camera.facing(:flat, standard).lens())
  pose = Pose(model, 180.0)
  expect dragged(
    model,
    pose,
    lens,
    hill,
    :ridge_end,
    lens.project(vec3(0.0, 100.0, 77.0)),
  ).sizes.height == 77
  expect dragged(
    model,
    pose,
    lens,
    hill,
    :ridge_end,
    lens.project(vec3(0.0, 100.0, 200.0)),
  ).sizes.height == 120

  // This spot is 50 from the apex, at 30° to the spine.
  foot = dragged(model, pose, lens, hill, :cover_foot, lens.project(vec3(-25.0, 143.3, 0.0))).sizes
  expect (foot.base_side, foot.cover_side, foot.width) == (60, 30, 50)
}

test "the grip pulls the cover to the pointer" {
  lens = Camera.facing(:flat, standard).lens()
  expect pulled(lens, standard, 720, lens.project(vec3(0.0, 80.0, 110.0))) == 360
  expect pulled(lens, standard, 360, lens.project(vec3(-80.0, 80.0, 80.0))) == 360
}

test "on a large card, the grip is at its edge and a foot can be dragged to its far end" {
  (size, step) = (CardSize { width: 150, length: 210 }, box(0, :spine, 80, 20, 50))
  expect grip(size, 0) == vec3(150.0, 105.0, 0.0)

  (model, lens) = (glued([step], on: size), Camera.facing(:upright, size).lens())
  pointer = lens.project(vec3(20.0, 195.0, 0.0))
  expect dragged(model, Pose(model, 90.0), lens, step, :base_foot, pointer).sizes.position == 195
}
