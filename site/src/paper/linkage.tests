fn foot(linkage: Linkage, degrees: F64) -> F64 {
  linkage.foot_angle(Angle.from_degrees(degrees)).degrees().round_to(6)
}

fn ridge(linkage: Linkage, degrees: F64) -> F64 {
  linkage.ridge_angle(Angle.from_degrees(degrees)).degrees().round_to(6)
}

test "a pleat with no slack is a parallelogram" {
  degrees = each(0.0, 0.25, 37.0, 90.0, 180.0)
  expect foot(Linkage.pleat(20.0, 50.0, 0.0), degrees) == degrees
  expect ridge(Linkage.pleat(20.0, 50.0, 0.0), degrees) == degrees
}

test "slack makes a tent on a flat card" {
  // Its floor and both of its halves are 40 long, so each corner is 60°.
  tent = Linkage.pleat(20.0, 20.0, 20.0)
  expect foot(tent, 180.0) == 120.0 and ridge(tent, 180.0) == 60.0
  expect foot(tent, 0.0) == 0.0
}

test "a V-fold with square corners stands upright on a flat card" {
  side = F64(50).to_radians()
  square = Linkage.v_fold(side, side, F64(40).to_radians())
  expect foot(square, 180.0) == 90.0 and ridge(square, 180.0) == 100.0
  expect foot(square, 0.0) == 0.0
}
