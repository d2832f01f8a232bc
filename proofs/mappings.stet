// Neither mapping ever reverses two positions.

part of layout

pub proof fn to_magnified_keeps_order(layout: Layout, earlier: F64, later: F64) {
  require 0.0 <= earlier <= later <= F64(layout.base_total)
  claim layout.to_magnified(earlier) is some(a) and layout.to_magnified(later) is some(b) and a <= b

  first = layout.slots.partition_point(each => F64(each.base_start) <= earlier) - 1
  second = layout.slots.partition_point(each => F64(each.base_start) <= later) - 1
  prove first <= second
  slot = layout.slots[first]
  if first == second {
    extent.stretching_keeps_order(earlier, later, slot.original(), slot.drawn())
  }
}

pub proof fn to_original_keeps_order(layout: Layout, earlier: F64, later: F64) {
  require 0.0 <= earlier <= later <= F64(layout.length)
  claim layout.to_original(earlier) is some(a) and layout.to_original(later) is some(b) and a <= b

  first = layout.slots.partition_point(each => F64(each.start) <= earlier) - 1
  second = layout.slots.partition_point(each => F64(each.start) <= later) - 1
  prove first <= second
  slot = layout.slots[first]
  if first == second {
    extent.stretching_keeps_order(earlier, later, slot.drawn(), slot.original())
  }
}
