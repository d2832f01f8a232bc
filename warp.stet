// Says how far a lens would move each original position if pixels could be split.
//
// The interest at a position is the most that any focus's falloff gives it. Some of the pixels are
// shared out by interest, just enough to give each focus the lens's scale, and the rest are shared
// evenly. Interest is added up by formula, so nothing here visits the items.

import ./falloff { Falloff, area_within }

pub type Positive = F64 where it > 0.0 and it.is_finite()

// How to magnify around each focus.
pub data Lens {
  // Pixels for each unit of base size at a focus, so 1.0 draws an item there at its base size. A
  // lens never shrinks anything: at or below the resting scale, it magnifies nothing.
  scale: Positive,
  // How far the magnification reaches on each side of a focus, in the units of the base sizes.
  radius: Positive,
  falloff: Falloff = Falloff.smooth(),
  // Distant items keep at least this fraction of their resting size. Where the lens needs more room
  // than that leaves, its radius narrows, so that the focus keeps its scale.
  min_context: Fraction = 0.25,
}

pub type Fraction = F64 where 0.0 <= it <= 1.0

// A range of original positions.
pub data Span { start: F64, end: F64 }

fn Span.size(self) -> F64 { @end - @start }

fn Span.fraction_at(self, position: F64) -> F64 {
  if position < @end { (position - @start) / @size() } else { 1.0 }  // It may be empty.
}

pub fn Span.split(self, at: F64) -> (Span, Span) {
  (Span { start: @start, end: at }, Span { start: at, end: @end })
}

// How many pixels the two ends of a span move from their exact resting places.
pub data Shifts { start: F64 = 0.0, end: F64 = 0.0 }

// How many more pixels the span has than at rest, or fewer if it's negative.
pub fn Shifts.gained(self) -> F64 { @end - @start }

// The kept item's focus, and the radius below which the other foci can't narrow its lens.
data KeptLens { focus: F64, radius: F64 }

fn KeptLens.reaches(self, from: F64, to: F64) -> Bool {
  from - @focus < @radius and @focus - to < @radius
}

// The interest around some foci, which are sorted original positions.
type Interest {
  foci: [F64],
  falloff: read Falloff,
  radius: F64,
  kept: KeptLens?,
  totals: List<F64>,  // The interest from the first focus up to each one.
} where foci.size >= 1 and totals.size == foci.size

fn Interest.new(foci: [F64], falloff: Falloff, radius: F64, kept: KeptLens?) -> Interest {
  require foci.size >= 1

  var interest = Interest { foci, falloff, radius, kept, totals: List.filled(foci.size, 0.0) }
  interest.set_radius(radius)
  interest
}

fn Interest.set_radius(edit self, radius: F64) {
  @radius = radius
  var total = 0.0
  for at in 1..@foci.size {
    (low, high) = (@foci[at - 1], @foci[at])
    halfway = (high - low) / 2.0

    // Most gaps are out of the kept lens's reach, and their two halves are alike.
    total += if @kept is some(kept) and kept.reaches(low, high) {
      @area_from(low, halfway) - @area_from(high, -halfway)
    } else {
      2.0 * radius_area(@falloff, radius, halfway)
    }

    @totals[at] = total
  }
}

// If it takes in too much of a span, narrows it to the least radius that takes in all that's
// affordable.
fn Interest.narrow(edit self, span: Span, affordable: F64) {
  if @within(span) <= affordable { return }

  // Positive floats are in the same order as their bits, so this takes at most 63 steps.
  var low: u64 = 0, high = @radius.bits()
  while high - low > 1 {
    middle = low + (high - low) / 2
    @set_radius(F64.from_bits(middle))
    if @within(span) > affordable { high = middle } else { low = middle }
  }

  @set_radius(F64.from_bits(high))
}

// Returns the interest from a focus to an offset that has no nearer one. It's negative before it.
fn Interest.area_from(self, focus: F64, offset: F64) -> F64 {
  if @kept is some(kept) and kept.radius > @radius {
    // A falloff never rises, so the lens that gives more is the one that's fewer of its own radii
    // away. That's this focus's as far as `lead`, and the kept item's beyond.
    (apart, ratio) = (focus - kept.focus, @radius / kept.radius)
    is_outward = (apart < 0.0) == (offset < 0.0)
    lead = apart.abs() * ratio / if is_outward { 1.0 - ratio } else { 1.0 + ratio }
    if offset.abs() > lead {
      turn = lead.copysign(offset)
      return signed_area(@falloff, @radius, turn) + (
        signed_area(@falloff, kept.radius, apart + offset)
          - signed_area(@falloff, kept.radius, apart + turn)
      )
    }
  }

  signed_area(@falloff, @radius, offset)
}

fn signed_area(falloff: Falloff, radius: F64, offset: F64) -> F64 {
  radius_area(falloff, radius, offset.abs()).copysign(offset)
}

fn radius_area(falloff: Falloff, radius: F64, distance: F64) -> F64 {
  radius * area_within(falloff, distance / radius)
}

// Returns the interest from the first focus up to a position, which is negative before that focus.
fn Interest.up_to(self, position: F64) -> F64 {
  nearest = nearest_index(@foci, position)
  focus = @foci[nearest]
  @totals[nearest] + @area_from(focus, position - focus)
}

fn Interest.within(self, span: Span) -> F64 { @up_to(span.end) - @up_to(span.start) }

fn nearest_index(sorted: [F64], position: F64) -> Int {
  require sorted.size >= 1

  after = sorted.partition_point(each => each <= position)
  if after == 0 { return 0 }
  if after < sorted.size and sorted[after] - position < position - sorted[after - 1] {
    return after
  }

  after - 1
}

// Spreads a span of original positions over some pixels.
pub type Warp { original: Span, ends: Shifts, bulge: Bulge? }

// The pixels that are shared out by interest.
type Bulge { pixels: F64, interest: Interest, at_start: F64, total: F64 }

pub fn Warp.even(original: Span, ends: Shifts) -> Warp { Warp { original, ends, bulge: none } }

// Whether it shares no pixels by interest.
pub fn Warp.is_even(self) -> Bool { @bulge is none }

// Returns how many of the pixels that a span has at rest a lens may take from its items.
pub fn spare_pixels(original: Span, resting_scale: F64, lens: Lens) -> F64 {
  original.size() * resting_scale * (1.0 - lens.min_context)
}

// Returns how many more pixels than at rest a span can fill, without exceeding both scales.
pub fn fillable_pixels(original: Span, resting_scale: F64, lens: Lens) -> F64 {
  original.size() * max(lens.scale - resting_scale, 0.0)
}

// `foci` are original positions. If the span is one side of a kept item, `kept_focus` is the one of
// them that's on that item, and the others may narrow its lens only to half of the spare pixels.
pub fn Warp.new(
  original: Span,
  ends: Shifts,
  resting_scale: F64,
  foci: [F64],
  lens: Lens,
  kept_focus: F64? = none,
) -> Warp {
  proved require never_falls(foci)

  gained = ends.gained()
  even_scale = resting_scale + gained / original.size()
  spare = spare_pixels(original, resting_scale, lens) + gained
  if foci.is_empty() or not (lens.scale > even_scale and spare > 0.0) {
    return Warp.even(original, ends)
  }

  // With this much interest, the foci have their scale and the spare pixels are all used.
  filling = spare / (lens.scale - resting_scale * lens.min_context)
  affordable = min(filling, original.size())
  kept = kept_focus.map(focus => kept_lens(original, focus, lens, filling / 2.0))
  var interest = Interest.new(foci_near(original, foci), lens.falloff, lens.radius, kept)
  interest.narrow(original, affordable)
  total = interest.within(original)
  if not (total > 0.0) { return Warp.even(original, ends) }  // A tiny radius has underflowed.

  // Otherwise solve even_scale - pixels / original.size() + pixels / total == lens.scale.
  pixels = if total >= affordable {
    spare
  } else {
    min((lens.scale - even_scale) * total * original.size() / (original.size() - total), spare)
  }

  bulge = Bulge { pixels, at_start: interest.up_to(original.start), interest, total }
  Warp { original, ends, bulge }
}

// Returns the foci in a span, and the next on each side. No other is nearest to any part of it.
fn foci_near(span: Span, foci: [F64]) -> [F64] {
  require foci.size >= 1
  claim result.size >= 1

  from = foci[max(foci.partition_point(focus => focus < span.start) - 1, 0)..]
  from.first_items(from.partition_point(focus => focus <= span.end) + 1)
}

// Returns the kept item's lens, narrowed if it takes in more of a span than its share.
fn kept_lens(span: Span, focus: F64, lens: Lens, share: F64) -> KeptLens {
  own = [focus]
  var alone = Interest.new(own, lens.falloff, lens.radius, none)
  alone.narrow(span, share)
  KeptLens { focus, radius: alone.radius }
}

// Returns how many pixels a position in the warp's span moves from its exact resting place.
pub fn Warp.shift(self, position: F64) -> F64 {
  along = @original.fraction_at(position)
  evenly = @ends.start + @ends.gained() * along
  bulge = @bulge else return evenly
  by_interest = (bulge.interest.up_to(position) - bulge.at_start) / bulge.total
  evenly + bulge.pixels * (by_interest - along)
}

pub spec fn never_falls(positions: [F64]) -> Bool {
  every at in 1..positions.size { not (positions[at] < positions[at - 1]) }
}
