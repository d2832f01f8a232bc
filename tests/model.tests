// Compares the package with a slow, plain version that integrates the interest item by item.
import fisheye { Falloff, Focus, Layout, Lens, Strip, max_extent }
import ./helpers { BaseSize, Length, base_sizes, expect_mappings, expect_pinned, expect_tiling }

// The package draws the smooth curve with straight pieces, and the model doesn't.
const slack = 0.02

type Curve = flat | linear | smooth
type Percent = Int where 0 <= it <= 100
type Setting = Int where 1 <= it <= 400
type Place = pointer(Percent) | item(Percent) | position(Percent)

data Plain { curve: Curve, scale: F64, radius: F64, min_context: F64, centers: List<F64> }

fn Plain.interest(self, position: F64, radius: F64) -> F64 {
  d = (@centers.map(center => (position - center).abs()).min() else return 0.0) / radius
  if d > 1.0 { return 0.0 }
  match @curve {
    :flat => 1.0
    :linear => 1.0 - d
    :smooth => 1.0 - 3.0 * d * d + 2.0 * d * d * d
  }
}

// The interest is a cubic between the cuts, where Gauss's two-point rule is exact.
fn Plain.integral(self, from: F64, to: F64, radius: F64) -> F64 {
  var cuts: List<F64> = [from, to], total = 0.0
  for at, center in @centers {
    cuts.extend([center - radius, center, center + radius])
    for other in @centers[..at] { cuts.push((center + other) / 2.0) }
  }

  inside = cuts.filter(cut => from <= cut <= to).sorted()
  for at in 1..inside.size {
    half = (inside[at] - inside[at - 1]) / 2.0
    for side in [-1.0, 1.0] {
      total += half * @interest(inside[at] - half + side * half / 3.0.sqrt(), radius)
    }
  }

  total
}

// Returns how many of the `room` pixels come before each position. The scale is `context` where
// there's no interest and the lens's scale at a focus, and `context` is whatever fills the room.
fn Plain.spread(self, positions: [F64], from: F64, to: F64, room: F64) -> List<F64> {
  resting = room / (to - from)

  // Within rounding error of the resting scale, the formula for `context` could be 0 / 0.
  if @scale <= resting * (1.0 + 1e-9) or @centers.is_empty() {
    return positions.map(x => (x - from) * resting)
  }

  least = resting * @min_context
  var low = 0.0, high = @radius
  for _ in 0..50 {
    middle = (low + high) / 2.0
    needed = least * (to - from) + (@scale - least) * @integral(from, to, middle)
    if needed > room { high = middle } else { low = middle }
  }

  lensed = @integral(from, to, high)
  context = (room - @scale * lensed) / (to - from - lensed)
  positions.map(x => context * (x - from) + (@scale - context) * @integral(from, x, high))
}

// Returns the original and magnified positions of a pointer.
fn plain_pointer(strip: Strip, base: [Int], pixel: Int) -> (F64, F64) {
  item = helpers.plain_item_under(strip.resting, pixel)
  slot = strip.resting.slots.first_where(each => each.has_pixel(pixel)) else panic("it's inside")
  along = (F64(pixel) + 0.5) / F64(strip.resting.length)
  through = if slot.count > 1 { along } else { (F64(pixel - slot.start) + along) / F64(slot.size) }
  (F64(base[..item].sum()) + through * F64(base[item]), F64(pixel) + along)
}

// Returns where each item would start if pixels could be split, and then the length.
fn Plain.edges(self, base: [Int], length: Int, pointer: (F64, F64)?) -> List<F64> {
  edges = List.filled_by(base.size + 1, item => F64(base[..item].sum()))
  total = F64(base.sum())
  (original, magnified) = pointer else return @spread(edges, 0.0, total, F64(length))
  before = @spread(edges.filter(x => x <= original), 0.0, original, magnified)
  after = @spread(edges.filter(x => x > original), original, total, F64(length) - magnified)

  // No other item has any of the pointer's pixel.
  pixel = magnified.floor()
  before.map(x => min(x, pixel)) + after.map(x => max(magnified + x, pixel + 1.0))
}

fn focus_at(place: Place, base: [Int], length: Int) -> Focus {
  match place {
    :pointer(percent) => :pointer((length - 1) * percent / 100)
    :item(percent) => :item((base.size - 1) * percent / 100)
    :position(percent) => :position(min(F64(base.sum()) * F64(percent) / 100.0, F64(base.sum())))
  }
}

fn first_pixel(foci: [Focus]) -> Int? {
  foci.filter_map(focus => if focus is :pointer(pixel) { some(pixel) } else { none }).first()
}

// Rule 5, and that rounding moves no edge by more than a pixel.
fn expect_close(layout: Layout, exact: [F64]) {
  for slot in layout.slots {
    expect (F64(slot.start) - exact[slot.first]).abs() <= 1.0 + slack
    expect slot.count == 1 or slot.size <= 2
    for item in slot.first + 1..slot.first + slot.count {
      (left, right) = (exact[item] - exact[item - 1], exact[item + 1] - exact[item])
      expect min(left, right) < 1.0 + slack and max(left, right) < 2.0 + slack
    }
  }
}

test "a layout is the plain version's, in whole pixels" (
  first: BaseSize,
  rest: List<BaseSize>,
  length: Length,
  places: List<Place>,
  curve: Curve,
  zoom: Setting,
  reach: Setting,
  context: Percent,
) {
  base = base_sizes(first, rest)
  strip = Strip.new(base, length, detail_sizes: [1, 4, 12])
  foci = places.first_items(4).map(place => focus_at(place, base, length))
  centers = foci.map(focus => match focus {
    :pointer(pixel) => plain_pointer(strip, base, pixel).0
    :item(item) => F64(base[..item].sum()) + F64(base[item]) / 2.0
    :position(position) => position
  })

  // The settings are relative to the strip, so that most of them have a visible effect.
  scale = F64(zoom) / 10.0 * F64(length) / F64(base.sum())
  radius = F64(reach) / 300.0 * F64(base.sum())
  min_context = F64(context) / 100.0
  falloff = match curve {
    :flat => Falloff.flat()
    :linear => Falloff.linear()
    :smooth => Falloff.smooth()
  }

  layout = strip.magnify(foci, Lens { scale, radius, falloff, min_context })
  plain = Plain { curve, scale, radius, min_context, centers }
  pointer = first_pixel(foci).map(pixel => plain_pointer(strip, base, pixel))
  expect_tiling(layout, base.size, length)
  expect_close(layout, plain.edges(base, length, pointer))
  expect_mappings(layout, base)
  if first_pixel(foci) is some(pixel) { expect_pinned(strip, layout, pixel) }
}

test "extreme lenses and strips still keep the rules" {
  extremes = [F64.from_bits(1), 1e-9, 1.0, 1e9, F64.max_value()]
  lens = Lens { scale: each(extremes), radius: each(extremes), min_context: each(0.0, 0.25, 1.0) }
  base: List<Int> = each([1], [5, 1, 1, 9], [1, max_extent - 3, 1, 1])
  for length in [1, 2, 3, 700, max_extent] {
    strip = Strip.new(base, length)
    for pixel in [0, length / 2, length - 1] {
      layout = strip.magnify([:pointer(pixel), :item(0)], lens)
      expect_tiling(layout, base.size, length)
      expect_pinned(strip, layout, pixel)
    }
  }
}
