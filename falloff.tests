import math { pi }

test "the built-in curves have the areas that calculus gives" {
  d = each(0.0, 0.1, 0.5, 0.77, 1.0)
  expect (area_within(Falloff.flat(), d) - d).abs() < 1e-12
  expect (area_within(Falloff.linear(), d) - (d - d * d / 2.0)).abs() < 1e-12
  expect (area_within(Falloff.smooth(), d) - (d - d.powi(3) + d.powi(4) / 2.0)).abs() < 1e-5
}

test "there's no interest beyond the radius" {
  expect area_within(Falloff.flat(), each(1.5, F64.infinity())) == 1.0
}

test "only the ratios of the heights matter" {
  plateau = Falloff.of_heights([8.0, 8.0, 0.0])
  expect area_within(plateau, 0.5) == 0.5 and area_within(plateau, 1.0) == 0.75
}

test "the area counts the part of a piece that's within the distance" {
  ledge = Falloff.of_heights([4.0, 2.0, 2.0])
  expect area_within(ledge, 0.25) == 0.21875 and area_within(ledge, 0.75) == 0.5
}

test "a function is looked at in 256 even steps, and they're joined by straight lines" {
  spike = Falloff.of_curve(d => if d == 0.0 { 1.0 } else { 0.0 })
  expect area_within(spike, 1.0) == 1.0 / 512.0
  expect Falloff.of_curve(d => if d == 1.0 { 2.0 } else { 1.0 }) fails :bad_height(256)
}

test "a curve can be a function" {
  expect (area_within(Falloff.of_curve(d => 1.0 / (1.0 + d)), 1.0) - 2.0.ln()).abs() < 1e-5
}

test "a curve that isn't a falloff is refused" {
  expect Falloff.of_heights([1.0]) fails :too_few_heights
  expect Falloff.of_heights([each(0.0, -1.0, F64.nan(), F64.infinity()), 0.0]) fails :bad_height(0)
  expect Falloff.of_heights([1.0, 0.5, each(0.6, -0.1, F64.nan())]) fails :bad_height(2)
}

// Each is exactly 0 at the radius, but comes out near -1e-16 in F64s.
test "a curve that falls to 0 isn't refused for its rounding" {
  plateau = Falloff.of_curve(d => min(1.0, 1.0 - (d - 0.7) / 0.3))
  expect (area_within(plateau, 1.0) - 0.85).abs() < 1e-5

  blackman = Falloff.of_curve(d => 0.42 + 0.5 * (pi * d).cos() + 0.08 * (2.0 * pi * d).cos())
  expect (area_within(blackman, 1.0) - 0.42).abs() < 1e-5
}
