import math { pi }

test "the built-in curves have the areas that calculus gives" {
  d = each(0.0, 0.1, 0.5, 0.77, 1.0)
  expect (area_within(Falloff.flat(), d) - d).abs() < 1e-12
  expect (area_within(Falloff.linear(), d) - (d - d * d / 2.0)).abs() < 1e-12
  expect (area_within(Falloff.smooth(), d) - (d - d.powi(3) + d.powi(4) / 2.0)).abs() < 1e-5
}

test "there's no interest beyond the radius" {
  expect area_within(Falloff.flat(), each(1.5, F64.infinity())) == 1.0
}

test "only the ratios of the heights matter" {
  plateau = Falloff.of_heights([8.0, 8.0, 0.0])
  expect area_within(plateau, 0.5) == 0.5 and area_within(plateau, 1.0) == 0.75
}

test "the area counts the part of a piece that's within the distance" {
  ledge = Falloff.of_heights([4.0, 2.0, 2.0])
  expect area_within(ledge, 0.25) == 0.21875 and area_within(ledge, 0.75) == 0.5
}

test "a function is looked at in 256 even steps, and they're joined by straight lines" {
  spike = Falloff.of_curve(d => if d == 0.0 { 1.0 } else { 0.0 })
  expect area_within(spike, 1.0) == 1.0 / 512.0
  expect Falloff.of_curve(d => if d == 1.0 { 2.0 } else { 1.0 }) fails :bad_height(256)
}

test "a curve can be a function" {
  expect (area_within(Falloff.of_curve(d => 1.0 / (1.0 + d)), 1.0) - 2.0.ln()).abs() < 1e-5
}

test "a curve that isn't a falloff is refused" {
  expect Falloff.of_heights([1.0]) fails :too_few_heights
  expect Falloff.of_heights([each(0.0, -1.0, F64.nan(), F64.infinity()), 0.0]) fails :bad_height(0)
  expect Falloff.of_heights([1.0, 0.5, each(0.6, -0.1, F64.nan())]) fails :bad_height(2)
}

// Each is exactly 0 at the radius, but comes out near -1e-16 in F64s.
test "a curve that falls to 0 isn't refused for its rounding" {
  plateau = Falloff.of_curve(d => min(1.0, 1.0 - (d - 0.7) / 0.3))
  expect (area_within(plateau, 1.0) - 0.85).abs() < 1e-5

  blackman = Falloff.of_curve(d => 0.42 + 0.5 * (pi * d).cos() + 0.08 * (2.0 * pi * d).cos())
  expect (area_within(blackman, 1.0) - 0.42).abs() < 1e-5
}

type Hundredths = Int where 1 <= it <= 99
type Exponent = Int where -30 <= it <= 30

test "any curve that never rises or goes negative is accepted, however it's written" (
  hundredths: Hundredths,
  exponent: Exponent,
) {
  (part, peak) = (F64(hundredths) / 100.0, 10.0.powi(exponent))
  rest = F64(100 - hundredths) / 100.0

  plateau = Falloff.of_curve(d => peak * min(1.0, 1.0 - (d - part) / rest))
  expect (area_within(plateau, 1.0) - (part + rest / 2.0)).abs() < 1e-3

  blend = Falloff.of_curve(d => peak * (1.0 - part * d - rest * d * d))
  expect (area_within(blend, 1.0) - (1.0 - part / 2.0 - rest / 3.0)).abs() < 1e-5

  // Rounding makes this one wobble up and down.
  level = Falloff.of_curve(d => peak * (part * (1.0 - d) + part * d))
  expect (area_within(level, 1.0) - 1.0).abs() < 1e-12
}

test "a curve that really rises or goes negative is refused, even by a little" (
  exponent: Exponent,
) {
  peak = 10.0.powi(exponent)
  expect Falloff.of_curve(d => peak * (1.0 - d - 1e-11)) fails :bad_height(256)
  expect Falloff.of_curve(d => peak * if d < 0.5 { 1.0 } else { 1.0 + 1e-11 }) fails :bad_height(
    128
  )

  // No one step is more than rounding, but they add up.
  expect Falloff.of_curve(d => peak * (1.0 + 1e-10 * d)) fails :bad_height(_)
  for odd in [F64.nan(), F64.infinity(), -F64.infinity()] {
    expect Falloff.of_curve(d => if d == 0.0 { odd } else { peak }) fails :bad_height(0)
    expect Falloff.of_curve(d => if d == 0.5 { odd } else { peak }) fails :bad_height(128)
  }
}
