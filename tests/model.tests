// Compares the package with a slow, plain version that integrates the interest item by item.
import fisheye { Focus, Layout, Lens, Strip, max_extent }
import ./helpers {
  expect_mappings, expect_slots_map, expect_tiling, expect_under_pointer, own_slot,
  plain_item_under,
}
import ./scenes { Curve, Dials, Items, Length, Place, Scene, falling }

// The package draws the smooth curve and the dome with straight pieces, and the model doesn't.
const curve_slack = 0.02

data Plain { curve: Curve, scale: F64, radius: F64, min_context: F64, centers: List<F64> }

// Straight lines between the heights are the sum of a tent on each one.
fn joined_height(heights: [F64], d: F64) -> F64 {
  var total = 0.0
  for at, height in heights {
    total += height * max(0.0, 1.0 - (d * F64(heights.size - 1) - F64(at)).abs())
  }

  total / heights[0]
}

fn Curve.height(self, d: F64) -> F64 {
  match self {
    :flat => 1.0
    :linear => 1.0 - d
    :smooth => 1.0 - 3.0 * d * d + 2.0 * d * d * d
    :dome => 1.0 - d * d * 2.0 / 3.0
    :joined(heights) => joined_height(falling(heights), d)
  }
}

// One focus's lens.
data Reach { center: F64, radius: F64 }

// Adds up each lens's interest, wherever no other gives more. Distances are measured from its
// focus, which keeps them exact however far along the strip it is.
fn Plain.integral(self, from: F64, to: F64, lenses: [Reach]) -> F64 {
  var total = 0.0
  for at, lens in lenses {
    if lenses[..at].has(lens) { continue }

    // A lens gives more where it's fewer of its own radii away. So it takes turns with a narrower
    // one, which wins only around its own focus.
    var low = from - lens.center, high = to - lens.center, lost = List<(F64, F64)>()
    for other in lenses {
      apart = other.center - lens.center
      if other.radius == lens.radius {
        if apart < 0.0 { low = max(low, apart / 2.0) }
        if apart > 0.0 { high = min(high, apart / 2.0) }
        continue
      }

      ties =
        [1.0, -1.0].map(sign => apart * lens.radius / (lens.radius + sign * other.radius)).sorted()
      if other.radius < lens.radius {
        lost.push((ties[0], ties[1]))
      } else {
        low = max(low, ties[0])
        high = min(high, ties[1])
      }
    }

    for (start, end) in lost.sorted_by(span => span.0) {
      total += @curve.integral(low, min(start, high), lens.radius)
      low = max(low, end)
    }

    total += @curve.integral(low, high, lens.radius)
  }

  total
}

// Each piece of a curve is a cubic, for which Gauss's two-point rule is exact.
fn Curve.integral(self, from: F64, to: F64, radius: F64) -> F64 {
  pieces = if self is :joined(heights) { heights.size - 1 } else { 1 }
  var total = 0.0
  for piece in -pieces..pieces {
    start = max(from, radius * F64(piece) / F64(pieces))
    half = (min(to, radius * F64(piece + 1) / F64(pieces)) - start) / 2.0
    if half <= 0.0 { continue }

    for side in [-1.0, 1.0] {
      total += half * @height((start + half + side * half / 3.0.sqrt()).abs() / radius)
    }
  }

  total
}

// Returns the lens's radius, or less if that's too wide.
fn Plain.narrowed(self, is_too_wide: fn(F64) -> Bool) -> F64 {
  var low = 0.0, high = @radius
  for _ in 0..200 {
    middle = (low + high) / 2.0
    if not (low < middle < high) { break }
    if is_too_wide(middle) { high = middle } else { low = middle }
  }

  high
}

// Every focus has this radius, except that the kept one's has a floor.
fn Plain.lenses(self, radius: F64, kept: Reach?) -> List<Reach> {
  @centers.map(center => Reach {
    center,
    radius: if kept is some(floor) and floor.center == center {
      max(radius, floor.radius)
    } else {
      radius
    },
  })
}

// Returns how many of the `room` pixels come before each position. The scale is `context` where
// there's no interest and the lens's scale at a focus, and `context` is whatever fills the room.
// It's never below `least`. The lens at `kept` isn't narrowed to less than half of what's spare.
fn Plain.spread(
  self,
  positions: [F64],
  from: F64,
  to: F64,
  room: F64,
  least: F64,
  kept: F64? = none,
) -> List<F64> {
  resting = room / (to - from)
  if @scale <= resting or @centers.is_empty() { return positions.map(x => (x - from) * resting) }

  spare = room - least * (to - from)
  floor = kept.map(center => Reach {
    center,
    radius: @narrowed(
      radius => (@scale - least) * @integral(from, to, [Reach { center, radius }]) > spare / 2.0
    ),
  })

  shared =
    @narrowed(radius => (@scale - least) * @integral(from, to, @lenses(radius, floor)) > spare)
  lenses = @lenses(shared, floor)
  lensed = @integral(from, to, lenses)

  // Within rounding error of the resting scale, the lens may cover everything and leave no context.
  rest = to - from - lensed
  context = if rest > 0.0 { (room - @scale * lensed) / rest } else { resting }
  positions.map(x => context * (x - from) + (@scale - context) * @integral(from, x, lenses))
}

pub data Pointer { item: Int, pixel: F64, original: F64, anchor: F64 }

pub fn plain_pointer(strip: Strip, base: [Int], pixel: Int) -> Pointer {
  item = plain_item_under(strip.resting, pixel)
  slot = strip.resting.slots.first_where(each => each.has_pixel(pixel)) else panic("it's inside")
  along = (F64(pixel) + 0.5) / F64(strip.resting.length)
  through = if slot.count > 1 { along } else { (F64(pixel - slot.start) + along) / F64(slot.size) }
  original = F64(base[..item].sum()) + through * F64(base[item])
  Pointer { item, pixel: F64(pixel), original, anchor: F64(pixel) + along }
}

fn base_edges(base: [Int]) -> List<F64> {
  List.filled_by(base.size + 1, at => F64(base[..at].sum()))
}

// The least scale that any item may have.
fn Plain.least(self, base: [Int], length: Int) -> F64 {
  resting = F64(length) / F64(base.sum())
  if @scale > resting { resting * @min_context } else { resting }
}

fn Plain.alone(self, center: F64) -> Plain { Plain { ..self, centers: [center] } }

// Returns where each item would start if pixels could be split, and then the length.
fn Plain.edges(self, base: [Int], length: Int) -> List<F64> {
  @spread(base_edges(base), 0.0, F64(base.sum()), F64(length), @least(base, length))
}

// The size that an ordinary focus gives an item, with or without the other foci.
fn Plain.ordinary_size(self, base: [Int], length: Int, item: Int, center: F64) -> F64 {
  (alone, among) = (@alone(center).edges(base, length), @edges(base, length))
  max(alone[item + 1] - alone[item], among[item + 1] - among[item])
}

// The kept item runs from `start` to `end`, and no other item has any of its pixel.
data KeptItem { item: Int, pixel: F64, center: F64, start: F64, end: F64 }

fn Plain.edges_around(self, base: [Int], length: Int, kept: KeptItem) -> List<F64> {
  KeptItem { item, pixel, center, start, end } = kept
  (edges, least, total) = (base_edges(base), @least(base, length), F64(base.sum()))
  before = @spread(edges[1..item + 1], 0.0, edges[item], start, least, center)
  after =
    @spread(edges[item + 1..base.size], edges[item + 1], total, F64(length) - end, least, center)
  [0.0] + before.map(x => min(x, pixel)) + after.map(x => max(end + x, pixel + 1.0)) + [F64(length)]
}

// Returns where a pointer's item starts and ends, if the point under the pointer doesn't move.
fn Plain.pointed(self, base: [Int], length: Int, pointer: Pointer) -> (F64, F64) {
  Pointer { item, original, anchor, .. } = pointer
  (edges, least, total) = (base_edges(base), @least(base, length), F64(base.sum()))

  // Each side of the pointer keeps enough room for its context.
  magnified = min(max(anchor, least * original), F64(length) - least * (total - original))
  before = @spread([edges[item]], 0.0, original, magnified, least)
  after = @spread([edges[item + 1]], original, total, F64(length) - magnified, least)
  (before[0], magnified + after[0])
}

fn Plain.pointer_edges(self, base: [Int], length: Int, pointer: Pointer) -> List<F64> {
  Pointer { item, pixel, original: center, .. } = pointer
  alone = @alone(center).pointed(base, length, pointer)
  among = @pointed(base, length, pointer)
  var start = min(alone.0, among.0), end = max(alone.1, among.1)

  // To grow, it moves both edges the same part of the way to where they'd leave only the context.
  least = @least(base, length)
  (lowest, highest) =
    (least * F64(base[..item].sum()), F64(length) - least * F64(base[item + 1..].sum()))
  size = min(@ordinary_size(base, length, item, center), highest - lowest)
  if size > end - start {
    part = (size - (end - start)) / (highest - lowest - (end - start))
    start += part * (lowest - start)
    end += part * (highest - end)
  }

  @edges_around(base, length, KeptItem { item, pixel, center, start, end })
}

// A hold needs a pixel for each side, and either a lens that magnifies or a bundle to leave.
fn Plain.moves_held_item(self, resting: Layout, item: Int) -> Bool {
  sides = min(item, 1) + min(resting.item_count - 1 - item, 1)
  magnifies = @scale > F64(resting.length) / F64(resting.base_total) and @min_context < 1.0
  resting.length > sides and (magnifies or resting.slot_of(item)?.count != 1)
}

// Returns the edges around a held item, having checked that the layout draws it over its pixel.
fn Plain.held_edges(
  self,
  base: [Int],
  layout: Layout,
  item: Int,
  asked: Int,
  slack: F64,
) -> List<F64> {
  edges = base_edges(base)
  (length, total) = (F64(layout.length), F64(base.sum()))
  (base_before, base_after) = (edges[item], total - edges[item + 1])
  (least, most) = (length / total * @min_context, max(@scale, length / total))
  center = base_before + F64(base[item]) / 2.0
  size = @ordinary_size(base, layout.length, item, center)

  (first, last) = (min(base_before, 1.0), length - 1.0 - min(base_after, 1.0))
  wanted = F64(asked).clamp(first, last)
  along = (wanted + 0.5) / length
  var start = wanted + along - along * size
  start = start.clamp(length - most * base_after - size, length - least * base_after - size)
  start = start.clamp(least * base_before, most * base_before)

  // It's over the nearest pixel that it has half of, or that has half of it. Where that's
  // too close to call, we go by the layout.
  slot = own_slot(layout, item)
  inset = min(size, 1.0) / 2.0
  [low, high] = [start - slack, start + slack].map(from => {
    min(max(wanted, (from + inset).floor()), (from + size - inset).floor()).clamp(first, last)
  }) else never

  (drawn_first, drawn_last) = (F64(slot.start), F64(slot.start + slot.size - 1))
  expect low <= drawn_last and drawn_first <= high
  pixel = wanted.clamp(max(low, drawn_first), min(high, drawn_last))

  @edges_around(base, layout.length, KeptItem { item, pixel, center, start, end: start + size })
}

// Replaces the first held focus with a pointer, if it's no different.
fn simplified(foci: [Focus], resting: Layout) -> List<Focus> {
  at = foci.find_where(focus => focus is :pointer(_) | :held(_, _)) else return foci
  :held(item, pixel) = foci[at] else return foci
  if plain_item_under(resting, pixel) != item { return foci }
  foci[..at] + [Focus.pointer(pixel)] + foci[at + 1..]
}

// Rule 3 of NOTES.md, and that rounding moves no edge by more than a pixel.
fn expect_close(layout: Layout, exact: [F64], slack: F64) {
  for slot in layout.slots {
    expect (F64(slot.start) - exact[slot.first]).abs() <= 1.0 + slack
    expect slot.count == 1 or slot.size <= 2
    for item in slot.first + 1..slot.first + slot.count {
      (left, right) = (exact[item] - exact[item - 1], exact[item + 1] - exact[item])
      expect min(left, right) < 1.0 + slack and max(left, right) < 2.0 + slack
    }
  }
}

// Checks rules 1 to 4, and the sizes.
fn expect_as_plain(scene: Scene, foci: [Focus]) {
  expect_mappings(compared_with_plain(scene, foci, rounding: 0.0), scene.base)
}

// Returns the layout, having checked rules 1 to 3 and the sizes. `rounding` is how many more pixels
// the two may differ by, on a vast strip.
pub fn compared_with_plain(scene: Scene, foci: [Focus], rounding: F64) -> Layout {
  Scene { base, length, curve, scale, radius, min_context } = scene
  strip = scene.strip(detail_sizes: [1, 4, 12])
  layout = strip.magnify(foci, scene.lens())

  plain_foci = simplified(foci, strip.resting)
  centers = plain_foci.map(focus => match focus {
    :pointer(pixel) => plain_pointer(strip, base, pixel).original
    :item(item) | :held(item, _) => F64(base[..item].sum()) + F64(base[item]) / 2.0
    :position(position) => position
  })

  plain = Plain { curve, scale, radius, min_context, centers }
  slack = curve_slack + rounding
  exact = match plain_foci.first_where(focus => focus is :pointer(_) | :held(_, _)) {
    some(:pointer(pixel)) => {
      expect_under_pointer(strip, layout, pixel)
      plain.pointer_edges(base, length, plain_pointer(strip, base, pixel))
    }
    some(:held(item, pixel)) if plain.moves_held_item(strip.resting, item) =>
      plain.held_edges(base, layout, item, pixel, slack)
    else => plain.edges(base, length)
  }

  expect_tiling(layout, base.size, length)
  expect_close(layout, exact, slack)
  layout
}

test "a layout is the plain version's, in whole pixels" (
  items: Items,
  length: Length,
  places: List<Place>,
  curve: Curve,
  dials: Dials,
) {
  scene = Scene.new(items.base_sizes(), length, dials, curve, whole_reach: 300)
  expect_as_plain(scene, scene.foci(places))
}

test "a falloff of my own gives the plain version's layout" {
  curve: Curve = each(:dome, :joined([100, 50]), :joined([80, 80, 0]), :joined([90, 30, 20, 0, 0]))
  foci: List<Focus> = each([:item(30)], [:pointer(100)], [:item(35), :position(280.0), :pointer(9)])
  scene = Scene {
    base: List.filled(60, 10),
    length: 300,
    curve,
    scale: 1.5,
    radius: each(80.0, 900.0),
  }

  expect_as_plain(scene, foci)
}

test "many foci, in no order, give the plain version's layout" {
  var foci: List<Focus> = List.filled_by(each(5, 9, 33), at => :item((at * 37 + 50) % 100))
  if each(false, true) { foci.extend([:pointer(250), :position(3.0), :pointer(20)]) }
  scene = Scene {
    base: List.filled(100, 10),
    length: 600,
    curve: :linear,
    scale: 2.0,
    radius: 25.0,
  }

  expect_as_plain(scene, foci)
}

test "narrowed foci within the kept item's lens give the plain version's layout" {
  kept: Focus = each(:pointer(300), :held(140, 200))
  near: List<Focus> = [:item(142), :item(147), :position(1503.0), :item(152), :item(156)]
  far: List<Focus> = List.filled_by(each(0, 4, 20), at => :item(at * 61 % 300))
  scene = Scene {
    base: List.filled(300, 10),
    length: 600,
    curve: each(:linear, :dome),
    scale: 3.0,
    radius: 120.0,
  }

  expect_as_plain(scene, [kept] + near + far)
}

test "extreme lenses and strips still keep the rules" {
  extremes = [F64.from_bits(1), 1e-9, 1.0, 1e9, F64.max_value()]
  lens = Lens { scale: each(extremes), radius: each(extremes), min_context: each(0.0, 0.25, 1.0) }
  base: List<Int> = each([1], [5, 1, 1, 9], [1, max_extent - 3, 1, 1])
  for length in [1, 2, 3, 700, max_extent] {
    strip = Strip.new(base, length)
    for pixel in [0, length / 2, length - 1] {
      layout = strip.magnify([:pointer(pixel), :item(0)], lens)
      expect_tiling(layout, base.size, length)
      expect_under_pointer(strip, layout, pixel)
      expect_slots_map(layout, base)
      for item in 0..base.size {
        held = strip.magnify([:held(item, pixel), :item(0)], lens)
        expect_tiling(held, base.size, length)
        expect length < 3 or held.slot_of(item)?.count == 1
      }
    }
  }
}
