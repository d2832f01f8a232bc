// Fits a strip of items into a fixed length, enlarging those near a focus and compressing the rest.
//
// There are two kinds of position. An original position is measured in the units of the base sizes,
// from 0 to their total. A magnified position is measured in pixels, from 0 to the length.

pub module

import ./falloff
import ./layout

pub type Falloff = falloff.Falloff
pub type FalloffError = falloff.FalloffError
pub type Layout = layout.Layout
pub type Slot = layout.Slot

// The largest length, and the largest total of the base sizes. Positions are F64s, which can't tell
// whole numbers apart beyond this.
pub const max_extent = 1 << 53

// Why a strip couldn't be made. `bad_size` holds the item's index.
pub type StripError = no_items | bad_size(Int) | total_too_large | bad_length

StripError is Shown {
  fn text(self) -> Text {
    match self {
      :no_items => "a strip needs at least one item"
      :bad_size(item) => "the base size of item {item} is less than 1"
      :total_too_large => "the base sizes add up to more than {max_extent}"
      :bad_length => "the length has to be from 1 to {max_extent} pixels"
    }
  }
}

// Items in a fixed length. Keep it until the items or the length change.
pub type Strip {
  edges: List<Int>,  // The original position where each item starts, and then the total.
  pub readonly resting: Layout,  // The layout with no focus, in proportion to the base sizes.
}

// `detail_sizes` are the sizes in pixels at which an item can show more. An item's detail level is
// how many of them it reaches.
pub fn Strip.new(base_sizes: [Int], length: Int, detail_sizes: [Int] = []) -> Strip
    fails StripError {
  if base_sizes.is_empty() { fail :no_items }
  if not (1 <= length <= max_extent) { fail :bad_length }

  edges = edges_of(base_sizes)
  total = F64(edges[base_sizes.size])
  resting = layout.pack(edges, length, detail_sizes, original => original * F64(length) / total)
  Strip { edges, resting }
}

fn edges_of(base_sizes: [Int]) -> List<Int> fails StripError {
  var edges: List<Int> = [0], total = 0
  edges.reserve(base_sizes.size)
  for item, size in base_sizes {
    if size < 1 { fail :bad_size(item) }
    if size > max_extent - total { fail :total_too_large }
    total += size
    edges.push(total)
  }

  edges
}
