import fisheye { Strip }
import ./helpers { expect_mappings }
import ./scenes { Items, Length }

test "lookups agree with a scan of the slots" (items: Items, length: Length) {
  layout = Strip.new(items.base_sizes(), length).resting
  for item in -1..=layout.item_count {
    expect layout.slot_of(item) == layout.slots.first_where(slot => slot.has_item(item))
  }

  for pixel in -1..=length {
    expect layout.slot_at(pixel) == layout.slots.first_where(slot => slot.has_pixel(pixel))
  }
}

test "a position inside a slot keeps its fraction of that slot" {
  layout = Strip.new([1000, 1, 1000], 21).resting
  expect layout.to_magnified(250.0) == 2.5
  expect layout.to_magnified(1000.5) == 10.5
  expect layout.to_original(16.0) == 1501.0
}

test "positions outside the strip map to nothing" {
  layout = Strip.new([10, 10], 20).resting
  position = each(-0.001, 20.001, F64.nan(), F64.infinity())
  expect layout.to_magnified(position) is none and layout.to_original(position) is none
}

test "the mappings agree with the slots" (items: Items, length: Length) {
  base = items.base_sizes()
  expect_mappings(Strip.new(base, length).resting, base)
}
