// Fits a strip of items into a fixed length, enlarging those near a focus and compressing the rest.
//
// There are two kinds of position. An original position is measured in the units of the base sizes,
// from 0 to their total. A magnified position is measured in pixels, from 0 to the length.

pub module

import ./falloff
import ./layout
import ./warp { Span, Warp }

pub type Fraction = warp.Fraction

pub type Positive = warp.Positive

pub type Falloff = falloff.Falloff
pub type FalloffError = falloff.FalloffError
pub type Layout = layout.Layout
pub type Lens = warp.Lens
pub type Slot = layout.Slot

// The largest length, and the largest total of the base sizes. Positions are F64s, which can't tell
// whole numbers apart beyond this.
pub const max_extent = 1 << 53

// Why a strip couldn't be made. `bad_size` holds the item's index.
pub type StripError = no_items | bad_size(Int) | total_too_large | bad_length

StripError is Shown {
  fn text(self) -> Text {
    match self {
      :no_items => "a strip needs at least one item"
      :bad_size(item) => "the base size of item {item} is less than 1"
      :total_too_large => "the base sizes add up to more than {max_extent}"
      :bad_length => "the length has to be from 1 to {max_extent} pixels"
    }
  }
}

// What the user is attending to.
pub type Focus =
  | item(Int)      // The center of the item with this index, such as a selected row.
  | position(F64)  // An original position, such as a playhead.

// A focus isn't on the strip. This holds its index among the foci.
pub data FocusOutside { index: Int }

FocusOutside is Shown {
  fn text(self) -> Text { "focus {@index} is outside the strip" }
}

// Items in a fixed length. Keep it until the items or the length change.
pub type Strip {
  edges: List<Int>,  // The original position where each item starts, and then the total.
  detail_sizes: List<Int>,
  pub readonly resting: Layout,  // The layout with no focus, in proportion to the base sizes.
}

// `detail_sizes` are the sizes in pixels at which an item can show more. An item's detail level is
// how many of them it reaches.
pub fn Strip.new(base_sizes: [Int], length: Int, detail_sizes: [Int] = []) -> Strip
    fails StripError {
  if base_sizes.is_empty() { fail :no_items }
  if not (1 <= length <= max_extent) { fail :bad_length }

  edges = edges_of(base_sizes)
  even = Warp.even(span_to(edges[base_sizes.size]), span_to(length))
  resting = layout.pack(edges, length, detail_sizes, position => even.at(position))
  Strip { edges, detail_sizes, resting }
}

// Lays the strip out with a lens on each focus. Where lenses overlap, the nearest focus decides.
pub fn Strip.magnify(self, foci: [Focus], lens: Lens) -> Layout fails FocusOutside {
  var centers = List<F64>()
  for index, focus in foci {
    centers.push(@center_of(focus) else fail FocusOutside { index })
  }

  centers.sort()

  length = @resting.length
  whole = Warp.new(span_to(@resting.base_total), span_to(length), centers, lens)
  layout.pack(@edges, length, @detail_sizes, position => whole.at(position))
}

// Returns the original position of a focus, or none if it's outside the strip.
fn Strip.center_of(self, focus: Focus) -> F64? {
  match focus {
    :item(item) if 0 <= item < @resting.item_count => @position_in(item, 0.5)
    :position(position) if 0.0 <= position <= F64(@resting.base_total) => position
    :item(_) | :position(_) => none
  }
}

// Returns the original position that's a fraction of the way through an item.
fn Strip.position_in(self, item: Int, fraction: F64) -> F64 {
  F64(@edges[item]) + fraction * F64(@edges[item + 1] - @edges[item])
}

fn span_to(end: Int) -> Span { Span { start: 0.0, end: F64(end) } }

fn edges_of(base_sizes: [Int]) -> List<Int> fails StripError {
  var edges: List<Int> = [0], total = 0
  edges.reserve(base_sizes.size)
  for item, size in base_sizes {
    if size < 1 { fail :bad_size(item) }
    if size > max_extent - total { fail :total_too_large }
    total += size
    edges.push(total)
  }

  edges
}
