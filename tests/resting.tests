import fisheye { Strip, StripError, max_extent }
import ./helpers { counts, expect_tiling, sizes }
import ./scenes { Items, Length }

test "items that fit exactly keep their base sizes" (items: Items) {
  base = items.base_sizes()
  expect sizes(Strip.new(base, base.sum()).resting) == base
}

test "the length is shared in proportion, and rounded so that it adds up" {
  expect sizes(Strip.new([1, 2, 3], 60).resting) == [10, 20, 30]
  expect sizes(Strip.new([5, 5, 5], 100).resting) == [33, 34, 33]
}

test "items below a pixel are bundled" {
  resting = Strip.new(List.filled(1000, 20), 4).resting
  expect counts(resting) == [250, 250, 250, 250]
  expect resting.slots.all(slot => slot.is_bundle())
}

test "a tiny item between large ones gets a pixel, so that they stay alone" {
  expect sizes(Strip.new([1000, 1, 1000], 21).resting) == [10, 1, 10]
}

test "items of exactly a pixel aren't bundled, even with their centers on pixel edges" {
  expect counts(Strip.new([3, 2, 2, 2, 3], 6).resting) == [1, 1, 1, 1, 1]
}

test "one pixel holds everything" { expect counts(Strip.new([7, 1, 900], 1).resting) == [3] }

test "the slots tile the strip" (items: Items, length: Length) {
  base = items.base_sizes()
  expect_tiling(Strip.new(base, length).resting, base.size, length)
}

test "the largest total and length are accepted" {
  length = each(1, 2, 1000, max_extent)
  expect_tiling(Strip.new([1, max_extent - 3, 1, 1], length).resting, 4, length)
}

test "a strip that can't be laid out is refused" {
  expect Strip.new([], 10) fails :no_items
  expect Strip.new([4, each(0, -1, Int.min_value())], 10) fails :bad_size(1)
  expect Strip.new([4, each(max_extent - 3, Int.max_value())], 10) fails :total_too_large
  expect Strip.new([4], each(0, -1, max_extent + 1)) fails :bad_length
}

test "a refusal says what to mend" {
  expect "{StripError.bad_size(3)}" == "the base size of item 3 is less than 1"
  expect "{StripError.bad_length}" == "the length has to be from 1 to 9007199254740992 pixels"
}

test "an item's detail level is how many of the detail sizes it reaches" {
  resting = Strip.new([3, 4, 11, 12, 50], 80, detail_sizes: each([4, 12], [12, 4])).resting
  expect resting.slots.map(slot => slot.detail) == [0, 1, 1, 2, 2]
}

test "a detail size that's repeated counts twice" {
  resting = Strip.new([3, 4, 11, 12, 50], 80, detail_sizes: [12, 4, 4]).resting
  expect resting.slots.map(slot => slot.detail) == [0, 2, 2, 3, 3]
}

test "a bundled item shows no detail" {
  resting = Strip.new([1, 1, 2], 2, detail_sizes: [1]).resting
  expect resting.slots.map(slot => (slot.count, slot.detail)) == [(2, 0), (1, 1)]
}
