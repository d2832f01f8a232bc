import fisheye { Lens, Strip }
import ./helpers { counts, expect_tiling, expect_under_pointer, sizes }
import ./scenes { Items, Length }
import ./tables { reading_lens, readme_table }

test "a pointer picks the middle of a bundle, and can reach both ends" {
  strip = Strip.new(List.filled(1000, 20), 4)
  expect [0, 1, 2, 3].map(pixel => strip.item_under(pixel) else -1) == [0, 375, 625, 999]
  expect strip.item_under(each(-1, 4)) is none
}

test "each pixel of a two-pixel bundle picks the middle of its own half" {
  strip = Strip.new([210, 30] + List.filled(6, 1) + [106, 248], 6)
  expect sizes(strip.resting) == [2, 2, 2] and counts(strip.resting) == [1, 8, 1]
  expect strip.item_under(2) == 3 and strip.item_under(3) == 7
}

test "the item under the pointer stays under it, at every pixel" (items: Items, length: Length) {
  base = items.base_sizes()
  strip = Strip.new(base, length)
  for pixel in 0..length {
    layout = strip.magnify([:pointer(pixel)], Lens { scale: 3.0, radius: 60.0 })
    expect_tiling(layout, base.size, length)
    expect_under_pointer(strip, layout, pixel)
  }
}

test "the first pointer keeps its item whatever other foci there are" {
  strip = Strip.new(List.filled(5000, 20), 200)
  lens = Lens { scale: 1.0, radius: 60.0 }
  expect_under_pointer(strip, strip.magnify([:item(9), :pointer(120), :pointer(30)], lens), 120)
}

test "the row under the pointer is readable all the way down a long table" {
  strip = readme_table(detail_sizes: [])
  lens = reading_lens()
  for pixel in 0..600 {
    expect strip.magnify([:pointer(pixel)], lens).slot_at(pixel) is some(slot)
      and 19 <= slot.size <= 21
  }
}

// The two icons at each end are larger than the room on that side of the pointer. So they reach
// past it, and have to shrink back when it comes to the next icon.
test "icons don't jump as the pointer slides along a bar, except between those at an end" {
  strip = Strip.new(List.filled(12, 48), 576)
  lens = Lens { scale: 2.0, radius: 120.0 }
  for pixel in 1..576 {
    before = sizes(strip.magnify([:pointer(pixel - 1)], lens))
    after = sizes(strip.magnify([:pointer(pixel)], lens))
    expect before.size == 12 and after.size == 12
    expect after[pixel / 48] >= 87
    if pixel is 48 | 96 | 480 | 528 { continue }

    for icon in 0..12 { expect (after[icon] - before[icon]).abs() <= 3 }
  }
}

test "a tiny item that's pushed out of the pointer's pixel doesn't drag a large one into a bundle" {
  strip = Strip.new([1, 1, 350, 648], 10)
  expect sizes(strip.magnify([:pointer(0)], Lens { scale: 0.001, radius: 1.0 })) == [1, 1, 2, 6]
}

test "an item that's left with under two pixels beside the pointer may share them" {
  strip = Strip.new([1, 1, 111, 100], 4)
  expect counts(strip.magnify([:pointer(0)], Lens { scale: 0.001, radius: 1.0 })) == [1, 2, 1]
}

// Every item has just over a pixel at rest.
test "a pointer doesn't bundle items when its lens magnifies nothing" {
  strip = Strip.new([32, 35, 20, 20, 32], 7)
  lens =
    each(Lens { scale: 0.01, radius: 20.0 }, Lens { scale: 1.0, radius: 20.0, min_context: 1.0 })
  expect counts(strip.magnify([:pointer(1)], lens)) == [1, 1, 1, 1, 1]
}

// The smallest items have just over two pixels at rest.
test "a pointer doesn't bundle items that min_context leaves a pixel" {
  strip = Strip.new([36, 21, 20, 20, 20, 20, 32], 17)
  lens = Lens { scale: 1.0, radius: 20.0, min_context: 0.5 }
  expect counts(strip.magnify([:pointer(4)], lens)) == [1, 1, 1, 1, 1, 1, 1]
}
