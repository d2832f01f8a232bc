// How interest fades with distance from a focus.

// How many straight pieces stand in for a curve that's given as a function.
const pieces = 256

// How far rounding may take such a function out of line, as a fraction of its height at the focus.
const rounding = 1e-12

// A curve over the distances from 0, at the focus, to 1, at the lens's radius. Its height is 1 at
// the focus and never rises, and there's no interest beyond the radius.
pub type Falloff {
  heights: List<F64>,  // At evenly spaced distances, which are joined by straight lines.
  areas: List<F64>,    // The area under the curve up to each of those distances.
} where heights.size >= 2 and areas.size == heights.size

// Why a curve was refused. `bad_height` holds the index of the first height at fault.
pub type FalloffError = too_few_heights | bad_height(Int)

FalloffError is Shown {
  fn text(self) -> Text {
    match self {
      :too_few_heights => "a falloff needs at least two heights"
      :bad_height(at) =>
        "a falloff has to start above 0, and never rise or go negative (height {at})"
    }
  }
}

// Eases out from the focus and into the surroundings, with no visible seam.
pub fn Falloff.smooth() -> Falloff { joining(sampled(d => 1.0 - d * d * (3.0 - 2.0 * d))) }

// Falls in a straight line.
pub fn Falloff.linear() -> Falloff { joining([1.0, 0.0]) }

// Magnifies everything within the radius equally.
pub fn Falloff.flat() -> Falloff { joining([1.0, 1.0]) }

// Joins heights that are evenly spaced from the focus to the radius. Only their ratios matter.
pub fn Falloff.of_heights(heights: [F64]) -> Falloff fails FalloffError {
  claim succeeds
    == (heights.size >= 2
      and heights[0] > 0.0
      and heights[0].is_finite()
      and every at in 1..heights.size { 0.0 <= heights[at] <= heights[at - 1] })

  if heights.size < 2 { fail :too_few_heights }
  peak = heights[0]
  if not (peak > 0.0 and peak.is_finite()) { fail :bad_height(0) }

  // A rise would make some item larger than the focus, and a negative height would reverse items.
  for at in 1..heights.size {
    if not (0.0 <= heights[at] <= heights[at - 1]) { fail :bad_height(at) }
  }

  joining(heights.map(height => height / peak))
}

// Takes the heights from a function of the distance, at 257 points from 0 to 1.
pub fn Falloff.of_curve(curve: fn(F64) -> F64) -> Falloff fails FalloffError {
  var heights = sampled(curve)

  // A formula that should reach 0 or stay level often just misses, as 1.0 - 0.9 - 0.1 does.
  allowance = heights[0] * rounding
  for at in 1..heights.size {
    in_line = max(0.0, min(heights[at], heights[at - 1]))
    if (heights[at] - in_line).abs() <= allowance { heights[at] = in_line }
  }

  Falloff.of_heights(heights)
}

fn sampled(curve: fn(F64) -> F64) -> List<F64> {
  List.filled_by(pieces + 1, at => curve(F64(at) / F64(pieces)))
}

fn joining(take heights: List<F64>) -> Falloff {
  require heights.size >= 2

  width = 1.0 / F64(heights.size - 1)
  var areas = List.filled(heights.size, 0.0)
  for at in 1..heights.size {
    areas[at] = areas[at - 1] + width * (heights[at - 1] + heights[at]) / 2.0
  }

  Falloff { heights, areas }
}

// Returns the area under the curve from the focus to a distance that isn't negative.
pub fn area_within(falloff: Falloff, distance: F64) -> F64 {
  last = falloff.heights.size - 1
  if distance >= 1.0 { return falloff.areas[last] }

  scaled = distance * F64(last)
  piece = scaled.to_int_clamped(0, last - 1)
  fraction = scaled - F64(piece)
  drop = falloff.heights[piece] - falloff.heights[piece + 1]
  falloff.areas[piece] + fraction * (falloff.heights[piece] - drop * fraction / 2.0) / F64(last)
}
