import vectors { vec3 }

test "a corner is raised only if it's more than 1 mm from each page" {
  expect is_raised(vec3(0.0, 80.0, 1.01), :flat) and not is_raised(vec3(30.0, 80.0, 1.0), :flat)
  expect is_raised(vec3(1.01, 80.0, 1.01), :upright)
  expect not is_raised(vec3(1.0, 80.0, 30.0), :upright)
  expect not is_raised(vec3(30.0, 80.0, 1.0), :upright)
}
