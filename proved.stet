// The README's promises, stated as a user would check them: through the public calls alone. This
// file is only here for its proofs.
import ./fisheye { Focus, Layout, Lens, Slot, Strip }

pub proof fn sizes_add_up(
  base_sizes: [Int],
  length: Int,
  detail_sizes: [Int],
  foci: [Focus],
  lens: Lens,
) {
  claim if Strip.new(base_sizes, length, detail_sizes) returns strip
      and strip.magnify(foci, lens) returns layout {
    layout.slots.sum(slot => slot.size) == length and layout.slots.all(slot => slot.size >= 1)
  }
}

pub proof fn no_item_is_lost_or_repeated(
  base_sizes: [Int],
  length: Int,
  detail_sizes: [Int],
  foci: [Focus],
  lens: Lens,
  item: Int,
) {
  require 0 <= item < base_sizes.size

  claim if Strip.new(base_sizes, length, detail_sizes) returns strip
      and strip.magnify(foci, lens) returns layout {
    layout.slots.count(slot => slot.has_item(item)) == 1
  }
}

pub proof fn items_keep_their_order(
  strip: Strip,
  foci: [Focus],
  lens: Lens,
  earlier: Int,
  later: Int,
) {
  require 0 <= earlier < later < strip.resting.item_count

  claim if strip.magnify(foci, lens) returns layout {
    layout.slot_of(earlier) is some(a)
      and layout.slot_of(later) is some(b)
      and (a == b or a.start + a.size <= b.start)
  }
}

// This one includes the strip of one pixel, where the item can't be alone.
pub proof fn pointer_keeps_its_item(strip: Strip, pixel: Int, lens: Lens) {
  require 0 <= pixel < strip.resting.length

  claim if strip.magnify([:pointer(pixel)], lens) returns layout {
    strip.item_under(pixel) is some(item)
      and strip.resting.slot_at(pixel) is some(before)
      and before.has_item(item)
      and layout.slot_at(pixel) is some(after)
      and after.has_item(item)
  }
}

pub proof fn held_item_is_alone(
  strip: Strip,
  foci: [Focus],
  at: Int,
  item: Int,
  pixel: Int,
  lens: Lens,
) {
  require 0 <= at < foci.size, foci[at] == :held(item, pixel)
  require foci[..at].all(focus => focus is :item(_) | :position(_))
  require strip.resting.length >= 3
    or (strip.resting.length == 2 and (item == 0 or item == strip.resting.item_count - 1))

  claim if strip.magnify(foci, lens) returns layout { layout.slot_of(item)?.count == 1 }
}

// magnify's own claim finds the first pointer with the same code that magnify does.
pub proof fn first_pointer_stays_put(strip: Strip, foci: [Focus], at: Int, pixel: Int, lens: Lens) {
  require 0 <= at < foci.size, foci[at] == :pointer(pixel), strip.resting.length > 1
  require foci[..at].all(focus => focus is :item(_) | :position(_))

  claim if strip.magnify(foci, lens) returns layout {
    layout.slot_at(pixel) is some(slot)
      and strip.item_under(pixel) == slot.first
      and slot.count == 1
  }
}

// A pointer that moves forward never picks an earlier item, and only picks the same one in a slot
// that has fewer items than pixels.
pub proof fn pointer_moves_through_the_items(strip: Strip, earlier: Int, later: Int) {
  require 0 <= earlier < later < strip.resting.length

  claim strip.item_under(earlier) is some(a)
    and strip.item_under(later) is some(b)
    and strip.resting.slot_at(earlier) is some(slot)
    and (a < b or (a == b and later < slot.start + slot.size and slot.count < slot.size))
}

pub proof fn original_extents_are_the_base_sizes(
  base_sizes: [Int],
  length: Int,
  detail_sizes: [Int],
  foci: [Focus],
  lens: Lens,
) {
  claim if Strip.new(base_sizes, length, detail_sizes) returns strip {
    measures(strip.resting, base_sizes)
  }

  claim if Strip.new(base_sizes, length, detail_sizes) returns strip
      and strip.magnify(foci, lens) returns layout {
    measures(layout, base_sizes)
  }
}

pub proof fn details_have_room(
  base_sizes: [Int],
  length: Int,
  detail_sizes: [Int],
  foci: [Focus],
  lens: Lens,
) {
  claim if Strip.new(base_sizes, length, detail_sizes) returns strip
      and strip.magnify(foci, lens) returns layout {
    every slot in layout.slots {
      slot.detail
        == if slot.is_bundle() { 0 } else { detail_sizes.count(needed => needed <= slot.size) }
    }
  }
}

// Other claims are stated with these three, and would share a mistake in one.
pub proof fn slots_answer_by_their_fields(slot: Slot, offset: Int) {
  require -fisheye.max_extent <= offset <= fisheye.max_extent

  claim slot.has_item(slot.first + offset) == (0 <= offset < slot.count)
  claim slot.has_pixel(slot.start + offset) == (0 <= offset < slot.size)
  claim slot.is_bundle() == (slot.count >= 2)
}

spec fn measures(layout: Layout, base_sizes: [Int]) -> Bool {
  layout.base_total == base_sizes.sum() and every slot in layout.slots {
    slot.first + slot.count <= base_sizes.size
      and slot.base_start == base_sizes[..slot.first].sum()
      and slot.base_size == base_sizes[slot.first..slot.first + slot.count].sum()
  }
}
