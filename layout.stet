// Turns fractional positions into whole pixels. This is the only place where a Layout is made, and
// its rules hold whatever positions it's given, so no rounding error elsewhere can break them.

part proofs/mappings

import ./extent { Extent, max_extent, stretched }

// A run of pixels that shows one item, or a bundle of consecutive items.
pub data Slot {
  first: Size,      // The index of its first item.
  count: Size,      // How many items it holds.
  start: Size,      // Its first pixel.
  size: Size,       // How many pixels it covers.
  detail: Int,      // The detail level of its items, where 0 is the least.
  base_start: Int,  // The original position of its first item.
  base_size: Int,   // The total of its items' base sizes.
}

pub fn Slot.is_bundle(self) -> Bool { @count > 1 }
pub fn Slot.has_item(self, item: Int) -> Bool { @first <= item < @first + @count }
pub fn Slot.has_pixel(self, pixel: Int) -> Bool { @start <= pixel < @start + @size }

fn Slot.drawn(self) -> Extent { Extent { start: @start, end: @start + @size } }

fn Slot.original(self) -> Extent {
  require 0 <= @base_start <= max_extent, 0 <= @base_size <= max_extent

  Extent { start: @base_start, end: @base_start + @base_size }
}

pub type Layout {
  pub readonly slots: List<Slot>,
  pub readonly length: Int,
  pub readonly item_count: Int,
  pub readonly base_total: Int,
}
  claim @length >= 1 and @item_count >= 1 and tiles(@slots, @item_count, @length)
  claim @length <= max_extent and @base_total <= max_extent
  claim tiles_original(@slots, @base_total)
  // The sizes add up to exactly the length.
  claim @slots.sum(slot => slot.size) == @length
  // Every item is in exactly one slot.
  claim every item in 0..@item_count { holders(@slots, item) == 1 }
  // Items keep their order, and no two slots overlap.
  claim in_order(@slots)

// Returns the slot that shows an item, alone or in a bundle, or none if there's no such item.
pub fn Layout.slot_of(self, item: Int) -> Slot? {
  claim (result is not none) == (0 <= item < @item_count)
  claim if result is some(slot) { @slots.has(slot) and slot.has_item(item) }

  if not (0 <= item < @item_count) { return none }
  @slots[@slots.partition_point(slot => slot.first <= item) - 1]
}

// Returns the slot that's drawn at a pixel, or none if the pixel is outside the strip.
pub fn Layout.slot_at(self, pixel: Int) -> Slot? {
  claim (result is not none) == (0 <= pixel < @length)
  claim if result is some(slot) { @slots.has(slot) and slot.has_pixel(pixel) }

  if not (0 <= pixel < @length) { return none }
  @slots[@slots.partition_point(slot => slot.start <= pixel) - 1]
}

// Returns the item that a pointer picks from what's drawn, by the rule that Strip.item_under gives.
pub fn item_under(drawn: Layout, pixel: Int) -> Int? {
  claim (result is not none) == (0 <= pixel < drawn.length)
  claim if result is some(item) { drawn.slot_at(pixel) is some(slot) and slot.has_item(item) }

  slot = try drawn.slot_at(pixel)
  if pixel == 0 { return 0 }
  if pixel == drawn.length - 1 { return drawn.item_count - 1 }

  half_pixels = 2 * (pixel - slot.start) + 1
  slot.first + (slot.count.mul_div(half_pixels, 2 * slot.size, :floor) else never)
}

// Returns where an original position is drawn, or none if it's outside the strip. Each slot is
// stretched evenly, so its original edges map exactly to its drawn ones.
pub fn Layout.to_magnified(self, original: F64) -> F64? {
  claim (result is not none) == (0.0 <= original <= F64(@base_total))
  claim if result is some(magnified) {
    @slots.any(slot => slot.original().has(original) and slot.drawn().has(magnified))
  }

  claim every slot in @slots {
    if original == F64(slot.base_start) { result == F64(slot.start) }
  }

  if not (0.0 <= original <= F64(@base_total)) { return none }
  slot = @slots[@slots.partition_point(each => F64(each.base_start) <= original) - 1]
  stretched(original, slot.original(), slot.drawn())
}

// The inverse of to_magnified. Returns none if the position is outside the strip.
pub fn Layout.to_original(self, magnified: F64) -> F64? {
  claim (result is not none) == (0.0 <= magnified <= F64(@length))
  claim if result is some(original) {
    @slots.any(slot => slot.drawn().has(magnified) and slot.original().has(original))
  }

  claim every slot in @slots {
    if magnified == F64(slot.start) { result == F64(slot.base_start) }
  }

  if not (0.0 <= magnified <= F64(@length)) { return none }
  slot = @slots[@slots.partition_point(each => F64(each.start) <= magnified) - 1]
  stretched(magnified, slot.drawn(), slot.original())
}

// An item and a pixel. `pack` draws the kept item alone, over its pin's pixel.
pub data Pin { item: Int, pixel: Int }

// Whether a pin is on the strip, and leaves a pixel on each side that has other items.
pub fn Pin.fits(self, item_count: Int, length: Int) -> Bool {
  0 <= @item < item_count
    and 0 <= @pixel < length
    and (@pixel > 0 or @item == 0)
    and (@pixel < length - 1 or @item == item_count - 1)
}

// Lays out the items whose original edges are given. `midpoint` takes two original positions, and
// says how many whole half pixels come before the point midway between where they'd be drawn.
// That's just fine enough to round an edge.
//
// Each item has a home, which is the pixel that its center falls in, and items that have the same
// home form a bundle. The edge between two slots is rounded to the nearest pixel that leaves both
// of them their homes.
pub fn pack(
  edges: [Size],
  length: Size,
  detail_sizes: [Int],
  pin: Pin?,
  midpoint: pure fn(Size, Size) -> Size,
) -> Layout {
  require edges.size >= 2, 1 <= length <= max_extent
  proved require are_edges(edges)
  require if pin is some(kept) { kept.fits(edges.size - 1, length) }
  claim result.length == length and result.item_count == edges.size - 1
  claim if pin is some(kept) { keeps_pin(result.slots, kept.item, kept.pixel) }
  claim has_details(result.slots, detail_sizes)
  claim follows_edges(result.slots, edges) and result.base_total == edges[edges.size - 1]

  // A bundle never reaches past its first item's home.
  claim every slot in result.slots {
    home_of(slot.first + slot.count - 1, edges, length, pin, midpoint)
      <= home_of(slot.first, edges, length, pin, midpoint)
  }

  item_count = edges.size - 1
  var slots = List<Slot>(), first = 0, start = 0
  var home = home_of(0, edges, length, pin, midpoint)
  while first < item_count {
    invariant 0 <= first <= item_count and tiles(slots, first, start) and in_order(slots)
    invariant if first < item_count { 0 <= start <= home < length } else { start == length }
    invariant slots.sum(slot => slot.size) == start
    invariant every item in 0..item_count {
      holders(slots, item) == if item < first { 1 } else { 0 }
    }

    // The slots so far cover the original positions up to the next item.
    invariant follows_edges(slots, edges) and tiles_original(slots, edges[first])
    invariant if pin is some(kept) {
      keeps_pin(slots, kept.item, kept.pixel)
        and (first <= kept.item) == (start <= kept.pixel)
        and (first == item_count or is_on_its_side(kept, first, home))
    }

    invariant first == item_count or home == home_of(first, edges, length, pin, midpoint)

    // Each search stopped at the first item in a later home.
    invariant every slot in slots {
      home_of(slot.first + slot.count - 1, edges, length, pin, midpoint)
        <= home_of(slot.first, edges, length, pin, midpoint)
    }

    decreases item_count - first

    // A slot usually holds about as many items as the one before it.
    (next, next_home) = search_after(first, item_count, slots.last()?.count else 1, home, item => {
      home_of(item, edges, length, pin, midpoint)
    })

    var end = length
    if next < item_count {
      end = ((midpoint(edges[next], edges[next]) + 1) / 2).clamp(home + 1, next_home)
      home = next_home
    }

    slots.push(Slot {
      first,
      count: next - first,
      start,
      size: end - start,
      detail: detail_level(next - first, end - start, detail_sizes),
      base_start: edges[first],
      base_size: edges[next] - edges[first],
    })

    first = next
    start = end
  }

  Layout { slots, length, item_count, base_total: edges[item_count] }
}

// A bundle has no room for any one of its items, however small the detail sizes are.
fn detail_level(count: Int, size: Int, detail_sizes: [Int]) -> Int {
  if count > 1 { 0 } else { detail_sizes.count(needed => needed <= size) }
}

// The kept item's home is its pin's pixel, and the other items keep to their own side of it.
fn home_of(
  item: Int,
  edges: [Size],
  length: Int,
  pin: Pin?,
  midpoint: pure fn(Size, Size) -> Size,
) -> Int {
  require 0 <= item < edges.size - 1, length >= 1
  require if pin is some(kept) { kept.fits(edges.size - 1, length) }
  claim 0 <= result < length
  claim if pin is some(kept) { is_on_its_side(kept, item, result) }

  center = midpoint(edges[item], edges[item + 1]) / 2
  match pin {
    none => center.clamp(0, length - 1)
    some(kept) if item < kept.item => center.clamp(0, kept.pixel - 1)
    some(kept) if item > kept.item => center.clamp(kept.pixel + 1, length - 1)
    some(kept) => kept.pixel
  }
}

// Returns the first item after `from` that's in a later home, and that home, or `limit` if none
// below it is. Homes mustn't fall from one item to the next. The steps start at `guess`, and double
// before they halve, so that an item that's alone after another takes one look.
fn search_after(
  from: Int,
  limit: Int,
  guess: Int,
  home: Int,
  home_at: pure fn(Int) -> Int,
) -> (Int, Int) {
  require 0 <= from < limit, guess >= 1
  claim from < result.0 <= limit
  claim result.0 == limit or (result.1 == home_at(result.0) and result.1 > home)
  claim result.0 == from + 1 or home_at(result.0 - 1) <= home

  var low = from, high = from + min(guess, limit - from), high_home = home
  while high < limit {
    invariant from <= low < high <= limit and (low == from or home_at(low) <= home)

    high_home = home_at(high)
    if high_home > home { break }
    low = high
    high += min(high - from, limit - high)
  }

  while high - low > 1 {
    invariant from <= low < high <= limit and (low == from or home_at(low) <= home)

    // So the answer is always above `low`, and no higher than `high`.
    invariant high == limit or (high_home == home_at(high) and high_home > home)

    middle = low + (high - low) / 2
    middle_home = home_at(middle)
    if middle_home > home {
      high = middle
      high_home = middle_home
    } else {
      low = middle
    }
  }

  (high, high_home)
}

// The claims above are written in terms of these definitions, which are never compiled.

spec fn items_end(slot: Slot) -> Int { slot.first + slot.count }
spec fn pixels_end(slot: Slot) -> Int { slot.start + slot.size }
spec fn base_end(slot: Slot) -> Int { slot.base_start + slot.base_size }

// No slot is empty, each starts where the last one ended, and together they cover all of both the
// items and the pixels.
spec fn tiles(slots: [Slot], items: Int, pixels: Int) -> Bool {
  if slots.size == 0 { return items == 0 and pixels == 0 }
  last = slots[slots.size - 1]
  slots[0].first == 0
    and slots[0].start == 0
    and items_end(last) == items
    and pixels_end(last) == pixels
    and (every slot in slots {
      0 <= slot.first < items_end(slot) <= items and 0 <= slot.start < pixels_end(slot) <= pixels
    })
    and every at in 1..slots.size {
      slots[at].first == items_end(slots[at - 1]) and slots[at].start == pixels_end(slots[at - 1])
    }
}

// The slots' original extents cover the original positions in the same way, and in order.
spec fn tiles_original(slots: [Slot], total: Int) -> Bool {
  if slots.size == 0 { return total == 0 }
  slots[0].base_start == 0
    and base_end(slots[slots.size - 1]) == total
    and (every slot in slots { 0 <= slot.base_start < base_end(slot) <= total })
    and (every at in 1..slots.size { slots[at].base_start == base_end(slots[at - 1]) })
    and every later in 0..slots.size {
      every earlier in 0..later { base_end(slots[earlier]) <= slots[later].base_start }
    }
}

// They rise from 0 to a total that's within the limit.
pub spec fn are_edges(edges: [Size]) -> Bool {
  edges.size >= 1
    and edges[0] == 0
    and edges[edges.size - 1] <= max_extent
    and every later in 0..edges.size {
      every earlier in 0..later { edges[earlier] < edges[later] }
    }
}

// Each slot's original extent runs from the start of its first item to the end of its last.
pub spec fn follows_edges(slots: [Slot], edges: [Size]) -> Bool {
  every slot in slots {
    items_end(slot) < edges.size
      and slot.base_start == edges[slot.first]
      and base_end(slot) == edges[items_end(slot)]
  }
}

spec fn in_order(slots: [Slot]) -> Bool {
  every later in 0..slots.size {
    every earlier in 0..later {
      items_end(slots[earlier]) <= slots[later].first
        and pixels_end(slots[earlier]) <= slots[later].start
    }
  }
}

spec fn holders(slots: [Slot], item: Int) -> Int { slots.count(slot => slot.has_item(item)) }

// The slot over the pixel holds that item and no other.
pub spec fn keeps_pin(slots: [Slot], item: Int, pixel: Int) -> Bool {
  every slot in slots {
    if slot.has_pixel(pixel) { slot.first == item and slot.count == 1 }
  }
}

pub spec fn is_alone(slots: [Slot], item: Int) -> Bool {
  every slot in slots {
    if slot.has_item(item) { slot.count == 1 }
  }
}

spec fn is_on_its_side(pin: Pin, item: Int, home: Int) -> Bool {
  (item < pin.item) == (home < pin.pixel) and (item > pin.item) == (home > pin.pixel)
}

// A bundle is at level 0, and an item that's alone is at the number of detail sizes that it
// reaches.
pub spec fn has_details(slots: [Slot], detail_sizes: [Int]) -> Bool {
  every slot in slots {
    slot.detail
      == if slot.count == 1 { detail_sizes.count(needed => needed <= slot.size) } else { 0 }
  }
}
