// Adds up the interest around some foci. The interest at a position is the most that any focus's
// falloff gives it. It's added up by formula, so nothing here visits the items.

import ./falloff { Falloff, area_within }
import ./lens { Lens }
import ./span { Span }

// The kept item's lens, with the radius below which the other foci can't narrow it.
pub type KeptLens { center: F64, radius: F64 }

// Narrows the lens, if it takes in more than `share` of interest within a span.
pub fn KeptLens.new(span: Span, center: F64, lens: Lens, share: F64) -> KeptLens {
  own = [center]
  KeptLens { center, radius: Interest.new(span, own, lens, share).radius }
}

fn KeptLens.reaches(self, from: F64, to: F64) -> Bool {
  from - @center < @radius and @center - to < @radius
}

// The interest around some foci, whose centers are sorted original positions.
pub type Interest {
  centers: [F64],
  falloff: read Falloff,
  radius: F64,
  kept: KeptLens?,
  totals: List<F64>,  // The interest from the first focus up to each one.
} where centers.size >= 1 and totals.size == centers.size

// Returns the interest for a span, with the lenses narrowed if they take in more than is
// affordable. If there's a kept lens, its center is one of `centers`.
pub fn Interest.new(
  span: Span,
  centers: [F64],
  lens: Lens,
  affordable: F64,
  kept: KeptLens? = none,
) -> Interest {
  require centers.size >= 1

  near = centers_near(span, centers)
  totals = List.filled(near.size, 0.0)
  var interest = Interest {
    centers: near,
    falloff: lens.falloff,
    radius: lens.radius,
    kept,
    totals,
  }

  interest.set_radius(lens.radius)
  interest.narrow(span, affordable)
  interest
}

fn Interest.set_radius(edit self, radius: F64) {
  @radius = radius
  var total = 0.0
  for at in 1..@centers.size {
    (low, high) = (@centers[at - 1], @centers[at])
    halfway = (high - low) / 2.0

    // Most gaps are out of the kept lens's reach, and their two halves are alike.
    total += if @kept is some(kept) and kept.reaches(low, high) {
      @area_from(low, halfway) - @area_from(high, -halfway)
    } else {
      2.0 * radius_area(@falloff, radius, halfway)
    }

    @totals[at] = total
  }
}

// If it takes in too much of a span, narrows it to the least radius that takes in all that's
// affordable.
fn Interest.narrow(edit self, span: Span, affordable: F64) {
  if @within(span) <= affordable { return }

  // Positive floats are in the same order as their bits, so this takes at most 63 steps.
  var low: u64 = 0, high = @radius.bits()
  while high - low > 1 {
    middle = low + (high - low) / 2
    @set_radius(F64.from_bits(middle))
    if @within(span) > affordable { high = middle } else { low = middle }
  }

  @set_radius(F64.from_bits(high))
}

// Returns the interest from a focus to an offset that has no nearer one. It's negative before it.
fn Interest.area_from(self, center: F64, offset: F64) -> F64 {
  if @kept is some(kept) and kept.radius > @radius {
    // A falloff never rises, so the lens that gives more is the one that's fewer of its own radii
    // away. That's this focus's as far as `lead`, and the kept item's beyond.
    (apart, ratio) = (center - kept.center, @radius / kept.radius)
    is_outward = (apart < 0.0) == (offset < 0.0)
    lead = apart.abs() * ratio / if is_outward { 1.0 - ratio } else { 1.0 + ratio }
    if offset.abs() > lead {
      turn = lead.copysign(offset)
      return signed_area(@falloff, @radius, turn) + (
        signed_area(@falloff, kept.radius, apart + offset)
          - signed_area(@falloff, kept.radius, apart + turn)
      )
    }
  }

  signed_area(@falloff, @radius, offset)
}

fn signed_area(falloff: Falloff, radius: F64, offset: F64) -> F64 {
  radius_area(falloff, radius, offset.abs()).copysign(offset)
}

fn radius_area(falloff: Falloff, radius: F64, distance: F64) -> F64 {
  radius * area_within(falloff, distance / radius)
}

// Returns the interest from the first focus up to a position, which is negative before that focus.
//
// The foci share one radius and a falloff never rises, so at that radius the nearest gives the
// most. Only the kept lens can be wider, and `area_from` weighs it against whichever focus it's
// given, so no other focus needs asking.
pub fn Interest.up_to(self, position: F64) -> F64 {
  nearest = nearest_index(@centers, position)
  center = @centers[nearest]
  @totals[nearest] + @area_from(center, position - center)
}

pub fn Interest.within(self, span: Span) -> F64 { @up_to(span.end) - @up_to(span.start) }

fn nearest_index(sorted: [F64], position: F64) -> Int {
  require sorted.size >= 1

  after = sorted.partition_point(each => each <= position)
  if after == 0 { return 0 }
  if after < sorted.size and sorted[after] - position < position - sorted[after - 1] {
    return after
  }

  after - 1
}

// Returns the centers in a span, and the next on each side. No other is nearest to any part of it.
fn centers_near(span: Span, centers: [F64]) -> [F64] {
  require centers.size >= 1
  claim result.size >= 1

  from = centers[max(centers.partition_point(center => center < span.start) - 1, 0)..]
  from.first_items(from.partition_point(center => center <= span.end) + 1)
}
