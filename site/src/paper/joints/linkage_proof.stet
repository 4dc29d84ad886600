// The proof that the formula in linkage.stet sends a support's two halves to the same ridge, at any
// angle and rounding and all. It's the same for a pleat and a V-fold.
//
// Each step is an identity between polynomials. A `prove` line names a term that would be zero but
// for rounding, and the prover adds those up.
import vectors { vec3 }
import ../angle { Angle }
import ../frame { Place }
import ../linkage { Linkage }

// A V-fold's bars are sines. A pleat's are measured in this many millimeters, so that they're at
// most 1 as well.
pub const pleat_unit = 200.0

// The bars of both halves. `near_cos` and `far_cos` are the cosines of the angles between the
// crease and the glue lines, so for a pleat they're 1.
pub data Bars {
  near: F64,
  far: F64,
  slack: F64,
  span: F64,
  panel: F64,
  other_panel: F64,
  near_cos: F64,
  far_cos: F64,
}

pub fn Bars.swapped(self) -> Bars {
  Bars {
    ..self,
    near: @far,
    far: @near,
    panel: @other_panel,
    other_panel: @panel,
    near_cos: @far_cos,
    far_cos: @near_cos,
  }
}

pub fn Bars.are_in_range(self) -> Bool {
  0.039 <= @near <= 1.0
    and 0.039 <= @far <= 1.0
    and 0.039 <= @panel <= 1.0
    and 0.039 <= @other_panel <= 1.0
    and 0.0 <= @slack <= 1.0
    and 0.01 <= @span <= 1.0
    and 0.0 <= @near_cos <= 1.0
    and 0.0 <= @far_cos <= 1.0
}

// All that the proof needs to know of sines. The three laws hold for lengths too.
pub fn Bars.agree(self) -> Bool {
  @are_in_range()
    and @span * @both_sides() >= 0.003
    and @product_law().abs() <= 1e-13
    and @sum_law().abs() <= 1e-13
    and @difference_law().abs() <= 1e-13
}

fn Bars.both_sides(self) -> F64 { @near * @far_cos + @far * @near_cos }
fn Bars.product_law(self) -> F64 { @panel * @other_panel - @near * @far - @span * @slack }
fn Bars.sum_law(self) -> F64 { @panel * @both_sides() - @near * @slack - @far * @span }

fn Bars.difference_law(self) -> F64 {
  @panel * @far - @other_panel * @near - @span * (@near_cos * @far - @far_cos * @near)
}

// Whether these are the bars of the linkage, in the given unit.
pub fn Bars.measure(self, linkage: Linkage, unit: F64) -> Bool {
  (unit == 1.0 or unit == pleat_unit)
    and is_scaled(linkage.near, @near, unit, 80.0)
    and is_scaled(linkage.far, @far, unit, 80.0)
    and is_scaled(linkage.slack, @slack, unit, 30.0)
    and is_scaled(linkage.span, @span, unit, 190.0)
    and is_scaled(linkage.panel, @panel, unit, 110.0)
}

fn is_scaled(length: F64, bar: F64, unit: F64, most: F64) -> Bool {
  0.0 <= length <= most and bar == length / unit
}

// Where a half puts the ridge when it's lifted by `foot`: how far it has moved along the crease,
// how far out from the crease it is, and how far above the paper that the half is glued to.
pub spec fn landing(bars: Bars, foot: Angle) -> Place {
  drop = 2.0 * bars.panel * foot.sin_half * foot.sin_half
  up = 2.0 * bars.panel * foot.cos_half * foot.sin_half
  vec3(drop * bars.near, bars.span - drop * bars.near_cos, up)
}

// Whether two landings, on the two sides of a crease that's open at this angle, are the same place.
pub spec fn coincide(this: Place, that: Place, crease: Angle) -> Bool {
  (this.x - that.x).abs() <= 2e-7
    and (this.y - (that.y * crease.cos() + that.z * crease.sin())).abs() <= 2e-7
    and (this.z - (that.y * crease.sin() - that.z * crease.cos())).abs() <= 2e-7
}

// The square root in `foot_angle`.
spec fn root_error(bars: Bars, crease: Angle, root: F64) -> F64 {
  sides = bars.near * bars.far
  root * root - sides * (bars.span * bars.slack + sides * crease.cos_half * crease.cos_half)
}

spec fn run(bars: Bars, crease: Angle, root: F64) -> F64 {
  bars.panel * bars.far * crease.cos_half + root
}

spec fn rise(bars: Bars, crease: Angle) -> F64 { crease.sin_half * bars.far * bars.span }

// Whether half of the angle is that of the point (x, y).
spec fn points_to(angle: Angle, x: F64, y: F64) -> Bool {
  (angle.sin_half * angle.sin_half * (x * x + y * y) - y * y).abs() <= 1e-13
    and (angle.cos_half * angle.sin_half * (x * x + y * y) - x * y).abs() <= 1e-13
}

// Both halves' landings are fractions with this as their denominator.
spec fn denominator(bars: Bars, crease: Angle, root: F64) -> F64 {
  (c, s) = (crease.cos_half, crease.sin_half)
  c * c * (bars.panel * bars.far + bars.other_panel * bars.near)
    + 2.0 * c * root
    + s * s * bars.span * bars.both_sides()
}

spec fn numerator(bars: Bars, crease: Angle, root: F64) -> Place {
  drop = 2.0 * crease.sin_half * rise(bars, crease) * bars.span
  vec3(
    drop * bars.near,
    bars.span * denominator(bars, crease, root) - drop * bars.near_cos,
    2.0 * run(bars, crease, root) * crease.sin_half * bars.span,
  )
}

spec fn is_fraction(place: Place, over: Place, under: F64) -> Bool {
  place.x.abs() <= 3.0
    and place.y.abs() <= 3.0
    and place.z.abs() <= 3.0
    and (place.x * under - over.x).abs() <= 3e-11
    and (place.y * under - over.y).abs() <= 3e-11
    and (place.z * under - over.z).abs() <= 3e-11
}

// The squared length that `Angle.twice` divides by has the denominator as a factor.
proof fn factors(bars: Bars, crease: Angle, root: F64) {
  require bars.agree(), 0.0 <= root <= 2.0, root_error(bars, crease, root).abs() <= 2e-14

  spec x = run(bars, crease, root)
  spec y = rise(bars, crease)
  claim (x * x + y * y - bars.panel * bars.far * denominator(bars, crease, root)).abs() <= 3e-13

  (c, s) = (crease.cos_half, crease.sin_half)
  prove (c * c * bars.near * bars.far * bars.product_law()).abs() <= 1.1e-13
  prove (s * s * bars.span * bars.far * bars.sum_law()).abs() <= 1.1e-13
  prove (bars.near * bars.far * bars.span * bars.slack * (c * c + s * s - 1.0)).abs() <= 2e-14
}

// The denominator stays away from zero, even when the crease is shut or flat.
proof fn is_large(bars: Bars, crease: Angle, root: F64) {
  require bars.agree(), 0.0 <= root <= 2.0
  claim 0.002 <= denominator(bars, crease, root) <= 9.0

  (c, s) = (crease.cos_half, crease.sin_half)
  prove c * c * (bars.panel * bars.far + bars.other_panel * bars.near - 0.003) >= 0.0
  prove s * s * (bars.span * bars.both_sides() - 0.003) >= 0.0
}

// A half's landing is its numerator over the common denominator.
proof fn lands(bars: Bars, crease: Angle, root: F64, foot: Angle) {
  require bars.agree(), 0.0 <= root <= 2.0, root_error(bars, crease, root).abs() <= 2e-14
  require points_to(foot, run(bars, crease, root), rise(bars, crease))
  claim is_fraction(
    landing(bars, foot),
    numerator(bars, crease, root),
    denominator(bars, crease, root),
  )

  (x, y, under) = (run(bars, crease, root), rise(bars, crease), denominator(bars, crease, root))
  factors(bars, crease, root)
  is_large(bars, crease, root)
  cancels(foot, x, crease.sin_half * bars.span, y, bars.panel, bars.far, under)
  drop_error =
    bars.panel * foot.sin_half * foot.sin_half * under - y * (crease.sin_half * bars.span)
  prove (drop_error * bars.near).abs() <= 1.3e-11
  prove (drop_error * bars.near_cos).abs() <= 1.3e-11
}

// Divides both sides of `points_to` by the far bar.
proof fn cancels(foot: Angle, x: F64, rest: F64, y: F64, panel: F64, far: F64, under: F64) {
  require 0.0 <= x <= 3.1, 0.0 <= y <= 1.1, 0.0 <= rest <= 1.1, (y - rest * far).abs() <= 1e-15
  require 0.0 <= panel <= 1.0, 0.039 <= far <= 1.0, 0.0 <= under <= 9.0
  require points_to(foot, x, y), (x * x + y * y - panel * far * under).abs() <= 3e-13

  spec drop_error = panel * foot.sin_half * foot.sin_half * under - y * rest
  spec up_error = panel * foot.cos_half * foot.sin_half * under - x * rest
  claim drop_error.abs() <= 1.2e-11 and up_error.abs() <= 1.2e-11

  error = x * x + y * y - panel * far * under
  prove (foot.sin_half * foot.sin_half * error).abs() <= 3.1e-13
  prove (foot.cos_half * foot.sin_half * error).abs() <= 3.1e-13
  prove (y * (y - rest * far)).abs() <= 2e-15
  prove (x * (y - rest * far)).abs() <= 4e-15
  prove (drop_error * far).abs() <= 4.6e-13
  prove (up_error * far).abs() <= 4.6e-13
}

// How far apart two landings are, along the plane that bisects the crease and across it.
spec fn gap_out(this: Place, that: Place, crease: Angle) -> F64 {
  crease.cos_half * (this.y - that.y) + crease.sin_half * (this.z - that.z)
}

spec fn gap_across(this: Place, that: Place, crease: Angle) -> F64 {
  crease.cos_half * (this.z + that.z) - crease.sin_half * (this.y + that.y)
}

spec fn are_close(this: Place, that: Place, crease: Angle, limit: F64) -> Bool {
  (this.x - that.x).abs() <= limit
    and gap_out(this, that, crease).abs() <= limit
    and gap_across(this, that, crease).abs() <= limit
}

// With no division left, this follows from the laws of the bars.
proof fn numerators_meet(bars: Bars, crease: Angle, root: F64) {
  require bars.agree(), 0.0 <= root <= 2.0
  claim are_close(
    numerator(bars, crease, root),
    numerator(bars.swapped(), crease, root),
    crease,
    1e-12,
  )

  prove (
    crease.sin_half * crease.sin_half * crease.cos_half * bars.span * bars.difference_law()
  ).abs() <= 1.1e-13
}

proof fn fractions_meet(
  this: Place,
  this_over: Place,
  that: Place,
  that_over: Place,
  under: F64,
  crease: Angle,
) {
  require 0.002 <= under <= 9.0,
    is_fraction(this, this_over, under),
    is_fraction(that, that_over, under)
  require are_close(this_over, that_over, crease, 1e-12)
  claim are_close(this, that, crease, 7e-8)

  (a, b) = (this * under - this_over, that * under - that_over)
  prove are_close(a, b, crease, 1.25e-10)
  prove ((this.x - that.x) * under).abs() <= 1.3e-10
  prove (gap_out(this, that, crease) * under).abs() <= 1.3e-10
  prove (gap_across(this, that, crease) * under).abs() <= 1.3e-10
}

proof fn close_ones_coincide(this: Place, that: Place, crease: Angle) {
  require this.x.abs() <= 3.0, this.y.abs() <= 3.0, this.z.abs() <= 3.0
  require that.x.abs() <= 3.0, that.y.abs() <= 3.0, that.z.abs() <= 3.0
  require are_close(this, that, crease, 7e-8)
  claim coincide(this, that, crease)

  (c, s) = (crease.cos_half, crease.sin_half)
  (out, across) = (gap_out(this, that, crease), gap_across(this, that, crease))
  prove (c * out - s * across).abs() <= 1.5e-7
  prove (s * out + c * across).abs() <= 1.5e-7
  prove (this.y * (c * c + s * s - 1.0)).abs() <= 1e-13
  prove (this.z * (c * c + s * s - 1.0)).abs() <= 1e-13
}

spec fn root_of(linkage: Linkage, unit: F64, crease: Angle) -> F64 {
  (linkage.near * linkage.far * linkage.stiffness(crease)).sqrt() / (unit * unit)
}

// `foot_angle` works out the angle that the steps above are about, in either unit.
proof fn follows_the_formula(bars: Bars, linkage: Linkage, unit: F64, crease: Angle) {
  require bars.are_in_range(), bars.measure(linkage, unit)

  spec root = root_of(linkage, unit, crease)
  claim is_root(bars, crease, root)
  claim points_to(linkage.foot_angle(crease), run(bars, crease, root), rise(bars, crease))

  if unit == 1.0 {
    follows_in_sines(bars, linkage, crease)
  } else {
    follows_in_lengths(bars, linkage, crease)
  }
}

spec fn is_root(bars: Bars, crease: Angle, root: F64) -> Bool {
  0.0 <= root <= 2.0 and root_error(bars, crease, root).abs() <= 2e-14
}

proof fn follows_in_sines(bars: Bars, linkage: Linkage, crease: Angle) {
  require bars.are_in_range(), bars.measure(linkage, 1.0)

  spec root = root_of(linkage, 1.0, crease)
  claim is_root(bars, crease, root)
  claim points_to(linkage.foot_angle(crease), run(bars, crease, root), rise(bars, crease))

  has_root(bars, linkage, crease)
  raw = (linkage.near * linkage.far * linkage.stiffness(crease)).sqrt()
  x = linkage.panel * linkage.far * crease.cos_half + raw
  y = crease.sin_half * linkage.far * linkage.span
  is_far_from_zero(bars, crease, root)
  doubles_sines(x, y, run(bars, crease, root), rise(bars, crease))
}

proof fn follows_in_lengths(bars: Bars, linkage: Linkage, crease: Angle) {
  require bars.are_in_range(), bars.measure(linkage, pleat_unit)

  spec root = root_of(linkage, pleat_unit, crease)
  claim is_root(bars, crease, root)
  claim points_to(linkage.foot_angle(crease), run(bars, crease, root), rise(bars, crease))

  square = linkage.near * linkage.far * linkage.stiffness(crease)
  scales(linkage.near, linkage.far, linkage.span, linkage.slack, crease.cos_half)
  prove (root * root - square / 1.6e9).abs() <= 1e-15
  prove is_root(bars, crease, root)
  x = linkage.panel * linkage.far * crease.cos_half + square.sqrt()
  y = crease.sin_half * linkage.far * linkage.span
  is_far_from_zero(bars, crease, root)
  doubles_lengths(x, y, run(bars, crease, root), rise(bars, crease))
}

proof fn scales(near: F64, far: F64, span: F64, slack: F64, c: F64) {
  require 0.0 <= near <= 80.0,
    0.0 <= far <= 80.0,
    0.0 <= span <= 190.0,
    0.0 <= slack <= 30.0,
    0.0 <= c <= 1.001

  spec sides = (near / pleat_unit) * (far / pleat_unit)
  spec scaled = sides * ((span / pleat_unit) * (slack / pleat_unit) + sides * c * c)
  claim (scaled - near * far * (span * slack + near * far * c * c) / 1.6e9).abs() <= 1e-14
}

spec fn is_usable(run: F64, rise: F64) -> Bool {
  0.0 <= run <= 3.1 and 0.0 <= rise <= 1.1 and run * run + rise * rise >= 1e-8
}

proof fn doubles_sines(x: F64, y: F64, run: F64, rise: F64) {
  require 0.0 <= x <= 3.2, 0.0 <= y <= 1.2, is_usable(run, rise)
  require (x - run).abs() <= 5e-15, (y - rise).abs() <= 5e-15
  claim points_to(Angle.twice(x, y), run, rise)
}

proof fn doubles_lengths(x: F64, y: F64, run: F64, rise: F64) {
  require 0.0 <= x <= 3e4, 0.0 <= y <= 3e4, is_usable(run, rise)
  require (x / 4e4 - run).abs() <= 5e-15, (y / 4e4 - rise).abs() <= 5e-15
  claim points_to(Angle.twice(x, y), run, rise)
}

proof fn has_root(bars: Bars, linkage: Linkage, crease: Angle) {
  require bars.are_in_range(), bars.measure(linkage, 1.0)
  claim 0.0 <= root_of(linkage, 1.0, crease) <= 2.0
  claim root_error(bars, crease, root_of(linkage, 1.0, crease)).abs() <= 2e-14
}

// Both halves take the same square root, to the last bit.
proof fn has_one_root(this: Linkage, that: Linkage, unit: F64, crease: Angle) {
  require 0.01 <= this.near <= 80.0,
    0.01 <= this.far <= 80.0,
    0.0 <= this.slack <= 30.0,
    0.0 <= this.span <= 190.0
  require identical(that, Linkage { ..this, near: this.far, far: this.near, panel: that.panel })
  claim identical(root_of(that, unit, crease), root_of(this, unit, crease))

  prove identical(this.near * this.far, this.far * this.near)
}

proof fn is_far_from_zero(bars: Bars, crease: Angle, root: F64) {
  require bars.are_in_range(), 0.0 <= root <= 2.0

  spec x = run(bars, crease, root)
  spec y = rise(bars, crease)
  claim 0.0 <= x <= 3.1 and 0.0 <= y <= 1.1 and x * x + y * y >= 1e-8
}

// Whether these are the bars of a support whose halves have these linkages.
pub spec fn Bars.suit(self, this: Linkage, that: Linkage, unit: F64) -> Bool {
  @agree()
    and @swapped().agree()
    and @measure(this, unit)
    and @swapped().measure(that, unit)
    and identical(that, Linkage { ..this, near: this.far, far: this.near, panel: that.panel })
}

// This is the file's result: lifted by `foot_angle`, the two halves bring the ridge to one place.
pub proof fn halves_land_together(
  bars: Bars,
  this: Linkage,
  that: Linkage,
  unit: F64,
  crease: Angle,
) {
  require bars.suit(this, that, unit)

  spec here = landing(bars, this.foot_angle(crease))
  spec there = landing(bars.swapped(), that.foot_angle(crease))
  claim coincide(here, there, crease)

  root = root_of(this, unit, crease)
  follows_the_formula(bars, this, unit, crease)
  follows_the_formula(bars.swapped(), that, unit, crease)
  has_one_root(this, that, unit, crease)
  meet(bars, crease, root, this.foot_angle(crease), that.foot_angle(crease))
}

pub proof fn meet(bars: Bars, crease: Angle, root: F64, this: Angle, that: Angle) {
  require bars.agree(),
    bars.swapped().agree(),
    is_root(bars, crease, root),
    is_root(bars.swapped(), crease, root)
  require points_to(this, run(bars, crease, root), rise(bars, crease))
  require points_to(that, run(bars.swapped(), crease, root), rise(bars.swapped(), crease))

  spec here = landing(bars, this)
  spec there = landing(bars.swapped(), that)
  claim coincide(here, there, crease)

  under = denominator(bars, crease, root)
  lands(bars, crease, root, this)
  lands(bars.swapped(), crease, root, that)  // The other half is the same, with its bars swapped.
  prove denominator(bars.swapped(), crease, root) == under
  is_large(bars, crease, root)
  numerators_meet(bars, crease, root)
  fractions_meet(
    here,
    numerator(bars, crease, root),
    there,
    numerator(bars.swapped(), crease, root),
    under,
    crease,
  )
  close_ones_coincide(here, there, crease)
}
