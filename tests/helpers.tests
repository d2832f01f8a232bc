import fisheye { Layout }

// Tiny and large items are both common, so that they're often neighbors.
pub type BaseSize = tiny | small(Small) | large(Large)
pub type Small = Int where 1 <= it <= 20
pub type Large = Int where 100 <= it <= 2000
pub type Length = Int where 1 <= it <= 300

pub fn base_sizes(first: BaseSize, rest: [BaseSize]) -> List<Int> {
  ([first] + rest).map(size => match size {
    :tiny => 1
    :small(n) => Int(n)
    :large(n) => Int(n)
  })
}

pub fn sizes(layout: Layout) -> List<Int> { layout.slots.map(slot => slot.size) }
pub fn counts(layout: Layout) -> List<Int> { layout.slots.map(slot => slot.count) }

// Rules 1 to 3 of NOTES.md: the slots use each pixel and each item once, in order.
pub fn expect_tiling(layout: Layout, item_count: Int, length: Int) {
  var item = 0, pixel = 0
  for slot in layout.slots {
    expect slot.first == item and slot.start == pixel
    expect slot.count >= 1 and slot.size >= 1
    item += slot.count
    pixel += slot.size
  }

  expect item == item_count and pixel == length
}
