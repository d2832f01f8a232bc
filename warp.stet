// Says how far the lenses would move each original position if pixels could be split.
//
// Some of a span's pixels are shared out by interest, just enough to give each focus the lens's
// scale, and the rest are shared evenly.

import ./interest { Interest, KeptLens }
import ./lens { Lens }
import ./span { Span }

// How many pixels the two ends of a span move from their exact resting places.
pub data Shifts { start: F64 = 0.0, end: F64 = 0.0 }

// How many more pixels the span has than at rest, or fewer if it's negative.
pub fn Shifts.gained(self) -> F64 { @end - @start }

// Spreads a span of original positions over some pixels.
pub type Warp { original: Span, ends: Shifts, bulge: Bulge? }

// The pixels that are shared out by interest.
type Bulge { pixels: F64, interest: Interest, at_start: F64, total: F64 }

pub fn Warp.even(original: Span, ends: Shifts) -> Warp { Warp { original, ends, bulge: none } }

// Whether it shares no pixels by interest.
pub fn Warp.is_even(self) -> Bool { @bulge is none }

// Returns how many of the pixels that a span has at rest a lens may take from its items.
pub fn spare_pixels(original: Span, resting_scale: F64, lens: Lens) -> F64 {
  original.size() * resting_scale * (1.0 - lens.min_context)
}

// Returns how many more pixels than at rest a span can fill, without exceeding both scales.
pub fn fillable_pixels(original: Span, resting_scale: F64, lens: Lens) -> F64 {
  original.size() * max(lens.scale - resting_scale, 0.0)
}

// `foci` are original positions. If the span is one side of a kept item, `kept_focus` is the one of
// them that's on that item, and the others may narrow its lens only to half of the spare pixels.
pub fn Warp.new(
  original: Span,
  ends: Shifts,
  resting_scale: F64,
  foci: [F64],
  lens: Lens,
  kept_focus: F64? = none,
) -> Warp {
  proved require never_falls(foci)

  gained = ends.gained()
  even_scale = resting_scale + gained / original.size()
  spare = spare_pixels(original, resting_scale, lens) + gained
  if foci.is_empty() or not (lens.scale > even_scale and spare > 0.0) {
    return Warp.even(original, ends)
  }

  // With this much interest, the foci have their scale and the spare pixels are all used.
  filling = spare / (lens.scale - resting_scale * lens.min_context)
  affordable = min(filling, original.size())
  kept = kept_focus.map(focus => KeptLens.new(original, focus, lens, filling / 2.0))
  interest = Interest.new(original, foci, lens, affordable, kept)
  total = interest.within(original)
  if not (total > 0.0) { return Warp.even(original, ends) }  // A tiny radius has underflowed.

  // Otherwise solve even_scale - pixels / original.size() + pixels / total == lens.scale.
  pixels = if total >= affordable {
    spare
  } else {
    min((lens.scale - even_scale) * total * original.size() / (original.size() - total), spare)
  }

  bulge = Bulge { pixels, at_start: interest.up_to(original.start), interest, total }
  Warp { original, ends, bulge }
}

// Returns how many pixels a position in the warp's span moves from its exact resting place.
pub fn Warp.shift(self, position: F64) -> F64 {
  along = @original.fraction_at(position)
  evenly = @ends.start + @ends.gained() * along
  bulge = @bulge else return evenly
  by_interest = (bulge.interest.up_to(position) - bulge.at_start) / bulge.total
  evenly + bulge.pixels * (by_interest - along)
}

pub spec fn never_falls(positions: [F64]) -> Bool {
  every at in 1..positions.size { not (positions[at] < positions[at - 1]) }
}
