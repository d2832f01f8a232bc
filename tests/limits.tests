// The rules on strips so long that an F64 can barely tell one position from the next.
import fisheye { Falloff, Focus, Lens, Strip, max_extent }
import ./helpers { counts, expect_slots_map, plain_item_under, sizes }
import ./model { compared_with_plain }
import ./scenes { Curve, Dials, Heights, Items, Length, Place, Scene, Setting, foci_at }

type Room = screen(Length) | billions(Length) | third_of_limit(Length) | limit(Length)

fn Room.pixels(self) -> Int {
  match self {
    :screen(n) => n
    :billions(n) => 999_999_937 * n
    :third_of_limit(n) => max_extent / 3 + n
    :limit(n) => max_extent + 1 - n
  }
}

// Enlarges all but the tiny items, until the total is nearly the limit.
fn enlarged(base: [Int]) -> List<Int> {
  base.map(size => if size == 1 { 1 } else { size * (max_extent / base.sum()) })
}

fn expect_rules(scene: Scene, foci: [Focus]) {
  // The model keeps each position in one F64.
  var rounding = F64(scene.length) * 1e-14

  // On each side of a focus, 256 straight pieces miss a curve's area by up to 2 in a million.
  if scene.curve is :smooth | :dome {
    rounding += 2e-6 * scene.scale * scene.radius * F64(2 * foci.size)
  }

  expect_slots_map(compared_with_plain(scene, foci, rounding), scene.base)
}

test "items that fit exactly keep their base sizes, at the far end of the longest strips" {
  base = [each(1 << 52, max_extent - 101, max_extent - 100)] + List.filled(100, 1)
  expect sizes(Strip.new(base, base.sum()).resting) == base
}

test "items of exactly a pixel aren't bundled on a long strip, with their centers on pixel edges" {
  base = [each(777_777_777, max_extent - 2003)] + List.filled(1000, 2) + [3]
  strip = Strip.new(base, base.sum() / 2)
  expect counts(strip.resting).max() == 1

  foci: List<Focus> = each([], [:item(500)])
  expect strip.magnify(foci, Lens { scale: 0.5, radius: 10.0 }).slots == strip.resting.slots
}

test "items that a lens gives a pixel or more aren't bundled, far along the longest strips" {
  base = [max_extent - 2000] + List.filled(2000, 1)
  strip = Strip.new(base, each(600, 1 << 40, max_extent / 3, max_extent / 10 * 9))
  pixel = strip.resting.slot_of(1000)?.start else panic("it's an item")
  pointed = plain_item_under(strip.resting, pixel)
  (focus, item) = each((Focus.item(1000), 1000), (Focus.pointer(pixel), pointed))
  lens = Lens { scale: each(1.0, 1.1, 1.5), radius: 50.0, falloff: Falloff.flat() }
  layout = strip.magnify([focus], lens)
  for near in item - 45..=item { expect layout.slot_of(near)?.count == 1 }
}

test "an item of three pixels isn't bundled beside a pointer, at the end of the longest strips" {
  strip = Strip.new([max_extent - 125, 1, 111, 12, 1], max_extent - 253)
  pixel = strip.resting.slot_of(1)?.start else panic("it's an item")
  lens = Lens { scale: 1.82, radius: 117.0, falloff: Falloff.linear() }
  expect counts(strip.magnify([:pointer(pixel)], lens)) == [1, 1, 1, 1, 1]
}

test "a vast strip at rest keeps the rules exactly" (items: Items, room: Room) {
  base = enlarged(items.base_sizes())
  resting = Strip.new(base, room.pixels()).resting
  expect_slots_map(resting, base)

  (length, total) = (i128(room.pixels()), i128(base.sum()))
  homes = List.filled_by(
    base.size,
    item => i128(2 * base[..item].sum() + base[item]) * length / (2 * total),
  )
  for slot in resting.slots {
    expect -total <= i128(slot.start) * total - i128(slot.base_start) * length <= total
    expect homes.find(homes[slot.first]) == slot.first
    expect homes.count(home => home == homes[slot.first]) == slot.count
    expect slot.count == 1 or slot.size <= 2
  }
}

test "a lens that's barely above the resting scale still moves edges on a long strip" {
  base = enlarged([1, 195, 1, 199])
  (length, total) = (1_999_999_874, F64(base.sum()))
  scene = Scene {
    base,
    length,
    curve: :linear,
    scale: F64(length) / total,
    radius: 0.41 * total,
    min_context: 0.0,
  }

  expect_rules(scene, [:pointer(length / 100)])
}

// The kept lens and the other each take half of the room, so their radii differ only by rounding.
test "two foci that nearly coincide, on a vast strip, give the plain version's layout" {
  base = enlarged([1, 3, 2, 1])
  (length, total) = (max_extent / 3 + 1, F64(base.sum()))
  scene = Scene {
    base,
    length,
    curve: :linear,
    scale: 1.2 * F64(length) / total,
    radius: 148.0 / 300.0 * total,
    min_context: 0.77,
  }

  expect_rules(scene, [:pointer(0), :item(3), :item(0)])
}

// Only straight pieces are the same in the model, to the pixel, at these lengths.
test "a wide lens on a vast strip gives the plain version's layout" (
  items: Items,
  room: Room,
  places: List<Place>,
  heights: Heights,
  dials: Dials,
) {
  base = enlarged(items.base_sizes())
  scene = Scene.new(base, room.pixels(), dials, :joined(heights), whole_reach: 300)
  expect_rules(scene, scene.foci(places))
}

test "a lens on small items far along a vast strip gives the plain version's layout" (
  items: Items,
  are_last: Bool,
  room: Room,
  places: List<Place>,
  curve: Curve,
  zoom: Setting,
  reach: Setting,
) {
  small = items.base_sizes()
  after: List<Int> = if are_last { [] } else { [max_extent / 3] }
  before = max_extent - small.sum() - after.sum()
  base = [before] + small + after
  resting = Strip.new(base, room.pixels()).resting
  foci: List<Focus> = foci_at(places, small, small.size).map(focus => match focus {
    :pointer(item) => :pointer(resting.slot_of(item + 1)?.start else panic("it's an item"))
    :held(item, over) =>
      :held(item + 1, resting.slot_of(over + 1)?.start else panic("it's an item"))
    :item(item) => :item(item + 1)
    :position(position) => :position(F64(before) + position)
  })

  (scale, radius) = (F64(zoom) / 100.0, F64(reach))
  expect_rules(Scene { base, length: room.pixels(), curve, scale, radius }, foci)
}
