// Says how far the lenses would move each original position if pixels could be split.
//
// Some of a span's pixels are shared out by interest, just enough to give each focus the lens's
// scale, and the rest are shared evenly.

import ./interest { Interest, KeptLens }
import ./lens { Lens }
import ./span { Span }

// How many pixels the two ends of a span move from their exact resting places.
pub data Shifts { start: F64 = 0.0, end: F64 = 0.0 }

// How many more pixels the span has than at rest, or fewer if it's negative.
pub fn Shifts.gained(self) -> F64 { @end - @start }

// Returns the shift at a fraction of the way through the span, if it's spread evenly.
pub fn Shifts.at(self, fraction: F64) -> F64 { @start + @gained() * fraction }

// Spreads a span of original positions over some pixels.
pub type Warp { span: Span, ends: Shifts, bulge: Bulge? }

// The pixels that are shared out by interest.
type Bulge { pixels: F64, interest: Interest, at_start: F64, total: F64 }

// Whether it shares no pixels by interest.
pub fn Warp.is_even(self) -> Bool { @bulge is none }

// Returns how many pixels a position in the warp's span moves from its exact resting place.
pub fn Warp.shift(self, position: F64) -> F64 {
  along = @span.fraction_at(position)
  evenly = @ends.at(along)
  bulge = @bulge else return evenly
  by_interest = (bulge.interest.up_to(position) - bulge.at_start) / bulge.total
  evenly + bulge.pixels * (by_interest - along)
}

// A lens on each focus of one layout, which makes all of that layout's warps.
pub type Magnifier {
  lens: read Lens,
  resting_scale: F64,
  centers: List<F64>,  // The original position of every focus, including the kept item's.
  kept_center: F64?,
}
  claim never_falls(@centers)

// It isn't for a lens that magnifies nothing, which unmagnified.stet handles.
pub fn Magnifier.new(
  lens: Lens,
  resting_scale: F64,
  kept_center: F64?,
  take other_centers: List<F64>,
) -> Magnifier {
  proved require lens.scale > resting_scale and lens.min_context < 1.0

  var centers = other_centers
  if kept_center is some(center) { centers.push(center) }
  centers.sort()
  Magnifier { lens, resting_scale, centers, kept_center }
}

// Returns one that has only the kept item's focus.
pub fn Magnifier.without_others(self) -> Magnifier {
  Magnifier { ..self, centers: if @kept_center is some(center) { [center] } else { [] } }
}

// Returns how many of the pixels that a span has at rest the lenses may take from its items.
pub fn Magnifier.spare_pixels(self, span: Span) -> F64 {
  span.size() * @resting_scale * (1.0 - @lens.min_context)
}

// Returns how many more pixels than at rest a span can fill, without exceeding the lens's scale.
pub fn Magnifier.fillable_pixels(self, span: Span) -> F64 {
  span.size() * (@lens.scale - @resting_scale)
}

// If the lenses need more than the span can spare, they all narrow together.
pub fn Magnifier.warp(self, span: Span, ends: Shifts) -> Warp {
  Warp { span, ends, bulge: @bulge(span, ends, favored: none) }
}

// On one side of the kept item, its lens stops narrowing once it has half of the spare pixels.
pub fn Magnifier.side_warp(self, span: Span, ends: Shifts) -> Warp {
  Warp { span, ends, bulge: @bulge(span, ends, favored: @kept_center) }
}

fn Magnifier.bulge(self, span: Span, ends: Shifts, favored: F64?) -> Bulge? {
  if @centers.is_empty() { return none }

  budget = try @budget(span, ends)
  kept = favored.map(center => KeptLens.new(span, center, @lens, budget.filling / 2.0))
  interest = Interest.new(span, @centers, @lens, budget.affordable(), kept)
  total = interest.within(span)
  if not (total > 0.0) { return none }  // A tiny radius has underflowed.

  Bulge { pixels: budget.pixels_for(total), at_start: interest.up_to(span.start), interest, total }
}

// What a span has to spend on its lenses.
data Budget {
  base_size: F64,
  missing_scale: F64,  // How far short of the lens's scale the span is, if it's spread evenly.
  spare: F64,          // The pixels that its context doesn't need.
  filling: F64,        // The interest that uses all of those, with the foci at the lens's scale.
}

// Returns none if the span has the lens's scale already, or nothing to spare.
fn Magnifier.budget(self, span: Span, ends: Shifts) -> Budget? {
  even_scale = @resting_scale + ends.gained() / span.size()
  spare = @spare_pixels(span) + ends.gained()
  if not (@lens.scale > even_scale and spare > 0.0) { return none }

  filling = spare / (@lens.scale - @resting_scale * @lens.min_context)
  Budget { base_size: span.size(), missing_scale: @lens.scale - even_scale, spare, filling }
}

// Returns the most interest that the lenses may take in.
fn Budget.affordable(self) -> F64 { min(@filling, @base_size) }

// Returns how many pixels to share over a total of interest, so that the foci have their scale.
fn Budget.pixels_for(self, total: F64) -> F64 {
  if total >= @affordable() { return @spare }

  // This solves pixels / total - pixels / base_size == missing_scale.
  min(@missing_scale * total * @base_size / (@base_size - total), @spare)
}

spec fn never_falls(positions: [F64]) -> Bool {
  every at in 1..positions.size { not (positions[at] < positions[at - 1]) }
}
