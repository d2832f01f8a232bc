import fisheye { Falloff, Focus, FocusOutside, Layout, Lens, Strip }
import ./helpers { counts, sizes }
import ./tables { reading_lens, readme_table }

fn sizes_of(layout: Layout, from: Int, to: Int) -> List<Int> {
  layout.slots.filter(slot => from <= slot.first < to).map(slot => slot.size)
}

fn flat_lens(scale: F64, radius: F64) -> Lens { Lens { scale, radius, falloff: Falloff.flat() } }

test "the focus gets the lens's scale, and the others share what's left" {
  strip = Strip.new(List.filled(5, 20), 100)
  expect sizes(strip.magnify([:item(1)], flat_lens(2.0, 10.0))) == [15, 40, 15, 15, 15]
  expect sizes(strip.magnify([:position(40.0)], flat_lens(2.0, 10.0))) == [15, 28, 27, 15, 15]
}

test "rows near the focus of a long table are readable, and distant ones are bundled" {
  strip = readme_table()
  layout = strip.magnify([:item(70_000)], reading_lens())
  expect sizes_of(layout, 69_997, 70_004) == [7, 13, 18, 20, 18, 13, 7]
  expect [70_000, 70_003, 70_004].map(row => layout.slot_of(row)?.detail else -1) == [2, 1, 0]
  expect layout.slot_of(5) is some(slot) and slot.is_bundle()
}

test "each of several foci gets the scale, in whatever order they come" {
  strip = Strip.new(List.filled(6, 20), 120)
  layout = strip.magnify(each([:item(0), :item(4)], [:item(4), :item(0)]), flat_lens(2.0, 10.0))
  expect sizes(layout) == [40, 10, 10, 10, 40, 10]
}

test "each of a thousand foci gets the scale" {
  foci: List<Focus> = List.filled_by(1000, at => :item(at * 387 % 1000 * 3 + 1))
  layout = Strip.new(List.filled(3000, 20), 60_000).magnify(foci, flat_lens(2.0, 10.0))
  expect sizes(layout) == List.filled_by(3000, item => if item % 3 == 1 { 40 } else { 10 })
}

test "lenses that overlap don't add up" {
  strip = Strip.new(List.filled(5, 20), 100)
  expect sizes(strip.magnify([:item(1), :item(1)], flat_lens(2.0, 10.0))) == [15, 40, 15, 15, 15]
}

test "a lens that's too wide narrows, so the focus keeps its scale and the rest stay visible" {
  strip = Strip.new(List.filled(5, 20), 100)
  expect sizes(strip.magnify([:item(2)], flat_lens(4.0, 1e300))) == [5, 5, 80, 5, 5]
}

test "with no focus, no spare room or a weak lens, the strip stays at rest" {
  strip = Strip.new([10, 30, 20], 120)
  expect strip.magnify([], flat_lens(9.0, 10.0)).slots == strip.resting.slots
  lens = each(flat_lens(2.0, 10.0), flat_lens(0.1, 10.0), Lens {
    ..flat_lens(9.0, 10.0),
    min_context: 1.0,
  })

  expect strip.magnify([:item(1)], lens).slots == strip.resting.slots
}

test "a weak lens keeps the resting bundles, even with a center just short of a pixel's edge" {
  strip = Strip.new([999_999, 1, 1, 999_999], 2)
  expect counts(strip.resting) == [2, 2]
  expect strip.magnify([:item(1)], flat_lens(1e-9, 10.0)).slots == strip.resting.slots
}

test "a focus outside the strip is refused" {
  strip = Strip.new([10, 10], 50)
  outside: Focus = each(
    :pointer(-1),
    :pointer(50),
    :item(-1),
    :item(2),
    :position(-0.1),
    :position(20.1),
    :position(F64.nan()),
  )
  expect strip.magnify([:item(0), outside], flat_lens(3.0, 5.0)) fails FocusOutside { index: 1 }
}

// A pointer is anchored to its slot as drawn, so an edge may round the other way.
test "a lens at just the resting scale magnifies nothing, even if it covers a whole side" {
  strip = Strip.new([147, 147, 147], 200)
  scale = 200.0 / 441.0
  lens = flat_lens(each(scale, scale.nextafter(1.0)), each(2.94, 1000.0))
  for pixel in 0..200 {
    layout = strip.magnify([:pointer(pixel)], lens)
    expect layout.slots.size == 3 and sizes(layout).all(size => size == 66 or size == 67)
  }
}

test "items that a lens gives exactly a pixel aren't bundled, with their centers on pixel edges" {
  size = each(1, 20)
  lens = flat_lens(1.0 / F64(size), each(10.5, 20.5) * F64(size))
  for length in 100..=700 by 2 {
    layout = Strip.new(List.filled(1001, size), length).magnify([:item(500)], lens)
    expect sizes_of(layout, 491, 510) == List.filled(19, 1)
  }
}

// Outward from the focus, the items' mean heights are 7/8, 5/8, 1/2 and 1/2. Each gets 10 pixels,
// and that much of 80 more.
test "sizes follow a falloff of my own, between its heights too" {
  lens = Lens {
    scale: 9.0,
    radius: 40.0,
    falloff: Falloff.of_heights([4.0, 2.0, 2.0]),
    min_context: 0.1,
  }

  layout = Strip.new(List.filled(10, 10), 500).magnify([:position(50.0)], lens)
  expect sizes(layout) == [10, 50, 50, 60, 80, 80, 60, 50, 50, 10]
}
