// Fits a strip of items into a fixed length, enlarging those near a focus and compressing the rest.
//
// There are two kinds of position. An original position is measured in the units of the base sizes,
// from 0 to their total. A magnified position is measured in pixels, from 0 to the length.

pub module

part kept, pointer, held, tracker, unmagnified, proofs/bundles

must not panic

import ./extent
import ./falloff
import ./layout { Pin }
import ./lens
import ./midpoint { ExactRest }
import ./span { Span }
import ./warp { Magnifier, Shifts, Warp }

pub type Falloff = falloff.Falloff
pub type FalloffError = falloff.FalloffError
pub type Fraction = lens.Fraction
pub type Layout = layout.Layout
pub type Lens = lens.Lens
pub type Positive = lens.Positive
pub type Slot = layout.Slot

// The largest length, and the largest total of the base sizes, which is 2^53.
pub const max_extent = extent.max_extent

// Why a strip couldn't be made. `bad_size` holds the item's index.
pub type StripError = no_items | bad_size(Int) | total_too_large | bad_length

StripError is Shown {
  fn text(self) -> Text {
    match self {
      :no_items => "a strip needs at least one item"
      :bad_size(item) => "the base size of item {item} is less than 1"
      :total_too_large => "the base sizes add up to more than {max_extent}"
      :bad_length => "the length has to be from 1 to {max_extent} pixels"
    }
  }
}

// What the user is attending to.
pub type Focus =
  | pointer(Int)    // The item under this pixel of the resting layout.
  | held(Int, Int)  // An item, and the pixel to draw it over.
  | item(Int)       // The center of the item with this index, such as a selected row.
  | position(F64)   // An original position, such as a playhead.

// A focus isn't on the strip. This holds its index among the foci.
pub data FocusOutside { index: Int }

FocusOutside is Shown {
  fn text(self) -> Text { "focus {@index} is outside the strip" }
}

// Items in a fixed length. Keep it until the items or the length change.
pub type Strip {
  edges: List<Size>,  // The original position where each item starts, and then the total.
  detail_sizes: List<Int>,
  pub readonly resting: Layout,  // The layout with no focus, in proportion to the base sizes.
}
  claim @edges.size == @resting.item_count + 1 and layout.are_edges(@edges)
  claim @resting.base_total == @edges[@resting.item_count]
  claim layout.follows_edges(@resting.slots, @edges)
  claim layout.has_details(@resting.slots, @detail_sizes)

// `detail_sizes` are the sizes in pixels at which an item can show more. An item's detail level is
// how many of them it reaches.
pub fn Strip.new(base_sizes: [Int], length: Int, detail_sizes: [Int] = []) -> Strip
    fails StripError {
  claim terminates
  claim succeeds
    == (1 <= length <= max_extent
      and base_sizes.size >= 1
      and base_sizes.all(size => size >= 1)
      and base_sizes.sum() <= max_extent)
  claim if succeeds {
    result.resting.length == length
      and result.resting.item_count == base_sizes.size
      and result.detail_sizes == detail_sizes
      and layout.has_details(result.resting.slots, detail_sizes)
  }

  claim if succeeds { are_running_totals(result.edges, base_sizes) }

  // Any two neighbors in a bundle add up to less than two pixels, so one is below a pixel.
  claim if succeeds {
    every slot in result.resting.slots {
      every item in slot.first + 1..slot.first + slot.count {
        (base_sizes[item - 1] + base_sizes[item]) * length < 2 * base_sizes.sum()
      }
    }
  }

  if base_sizes.is_empty() { fail :no_items }
  if not (1 <= length <= max_extent) { fail :bad_length }

  edges = edges_of(base_sizes)
  rest = ExactRest.new(edges[base_sizes.size], length)
  resting = layout.pack(edges, length, detail_sizes, none, (from, to) => rest.between(from, to))
  prove every slot in resting.slots {
    every item in slot.first + 1..slot.first + slot.count {
      (base_sizes[item - 1] + base_sizes[item]) * length < 2 * base_sizes.sum()
    }
  } by {
    sharing_a_pixel_means_small(base_sizes, edges, rest, slot.first, slot.first + slot.count - 1)
  }

  Strip { edges, detail_sizes, resting }
}

// Returns the item that a pointer at this pixel picks, or none if the pixel is outside the strip.
// It's one that the resting layout draws there. In a bundle, the first and last pixels of the strip
// pick its first and last items, and any other pixel picks the middle one of its share of them.
pub fn Strip.item_under(self, pixel: Int) -> Int? {
  claim (result is not none) == (0 <= pixel < @resting.length)
  claim if result is some(item) {
    @resting.slot_at(pixel) is some(slot) and slot.has_item(item)
  }

  layout.item_under(@resting, pixel)
}

// Lays the strip out with a lens on each focus. Where lenses overlap, the one that gives more
// decides.
//
// Only the first pointer or held focus stays put. Its item is drawn alone, if the length has a
// pixel for it and one for each side that has items. A pointer's item stays under it, and a held
// item's pixel gives way where one side would have too few pixels or too many. Other foci never
// make that item smaller, and leave its lens at least half of each side's spare room if it needs
// it.
pub fn Strip.magnify(self, foci: [Focus], lens: Lens) -> Layout fails FocusOutside {
  claim terminates
  claim succeeds == foci.all(focus => @is_inside(focus))
  claim if fails FocusOutside { index } { foci.find_where(focus => not @is_inside(focus)) == index }
  claim if succeeds { @is_shown_by(result) }
  claim if succeeds and @first_hold(foci) is some(hold) {
    @honors(result, hold.pin, may_give_way: true)
  }

  // A lens that magnifies nothing changes nothing, unless the kept item has to leave a bundle.
  claim if succeeds and @is_unmagnified_by(lens) and not @keeps_bundled_item(foci) {
    result.slots == @resting.slots
  }

  @check_foci(foci)
  @lay_out(@first_hold(foci), @centers_of(foci, except: find_kept(foci)), lens)
}

// `hold` is for the kept item, if there is one.
fn Strip.lay_out(self, hold: Hold?, take other_centers: List<F64>, lens: Lens) -> Layout {
  proved require if hold?.pin is some(pin) { @is_inside(:held(pin.item, pin.pixel)) }
  claim @is_shown_by(result)
  claim if hold is some(Hold { pin, may_give_way }) { @honors(result, pin, may_give_way) }

  kept = hold.map(each => @kept_focus(each))
  if not @is_magnified_by(lens) { return @lay_out_unmagnified(kept) }

  magnifier = Magnifier.new(lens, @exact_rest().scale, kept?.center, other_centers)
  if kept is some(focus) and @has_room_for(focus.hold.pin.item) {
    return @magnify_around(focus, magnifier)
  }

  whole = @ordinary_warp(magnifier)
  if whole.is_even() { return @resting }  // Nothing has any interest, as when there are no foci.

  rest = @exact_rest()
  layout.pack(@edges, @resting.length, @detail_sizes, none, (from, to) => {
    midpoint.warped(from, to, position => rest.at(position).moved(whole.shift(F64(position))))
  })
}

// Magnifies the whole strip, with no focus staying put.
fn Strip.ordinary_warp(self, magnifier: Magnifier) -> Warp {
  magnifier.warp(span_to(@resting.base_total), Shifts {})
}

fn Strip.check_foci(self, foci: [Focus]) fails FocusOutside {
  claim succeeds == foci.all(focus => @is_inside(focus))
  claim if fails FocusOutside { index } { foci.find_where(focus => not @is_inside(focus)) == index }

  (length, item_count) = (@resting.length, @resting.item_count)
  for index, focus in foci {
    fits = match focus {
      :pointer(pixel) => 0 <= pixel < length
      :held(item, pixel) => 0 <= item < item_count and 0 <= pixel < length
      :item(item) => 0 <= item < item_count
      :position(position) => 0.0 <= position <= F64(@resting.base_total)
    }

    if not fits { fail FocusOutside { index } }
  }
}

// Returns the centers of the foci, apart from the one at `except`.
fn Strip.centers_of(self, foci: [Focus], except: Int? = none) -> List<F64> {
  proved require foci.all(focus => @is_inside(focus))

  var centers = List<F64>()
  for index, focus in foci {
    if index != except { centers.push(@center_of(focus)) }
  }

  centers
}

// A focus's center is the original position of its lens. `kept_focus` gives the kept item's.
fn Strip.center_of(self, focus: Focus) -> F64 {
  proved require @is_inside(focus)

  match focus {
    :pointer(pixel) => @position_under(pixel) else never
    :held(item, _) | :item(item) => @position_in(item, 0.5)
    :position(position) => position
  }
}

// Returns the original position that's a fraction of the way through an item.
fn Strip.position_in(self, item: Int, fraction: F64) -> F64 {
  require 0 <= item < @edges.size - 1

  F64(@edges[item]) + fraction * F64(@edges[item + 1] - @edges[item])
}

fn Strip.exact_rest(self) -> ExactRest { ExactRest.new(@resting.base_total, @resting.length) }

fn span_to(end: Int) -> Span { Span { start: 0.0, end: F64(end) } }

fn edges_of(base_sizes: [Int]) -> List<Size> fails StripError {
  claim succeeds == (base_sizes.all(size => size >= 1) and base_sizes.sum() <= max_extent)
  claim if succeeds {
    are_running_totals(result, base_sizes) and layout.are_edges(result)
  }

  var edges: List<Size> = [0], total = 0
  edges.reserve(base_sizes.size)
  for item, size in base_sizes {
    invariant total == base_sizes[..item].sum() and 0 <= total <= max_extent
    invariant edges.size == item + 1 and edges[item] == total and layout.are_edges(edges)

    if size < 1 { fail :bad_size(item) }
    if size > max_extent - total { fail :total_too_large }
    total += size
    edges.push(total)
  }

  edges
}

spec fn are_running_totals(edges: [Size], base_sizes: [Int]) -> Bool {
  edges.size == base_sizes.size + 1
    and every at in 0..edges.size { edges[at] == base_sizes[..at].sum() }
}

spec fn Strip.is_inside(self, focus: Focus) -> Bool {
  match focus {
    :pointer(pixel) => 0 <= pixel < @resting.length
    :held(item, pixel) => 0 <= item < @resting.item_count and 0 <= pixel < @resting.length
    :item(item) => 0 <= item < @resting.item_count
    :position(position) => 0.0 <= position <= F64(@resting.base_total)
  }
}

spec fn Strip.is_shown_by(self, drawn: Layout) -> Bool {
  drawn.length == @resting.length
    and drawn.item_count == @resting.item_count
    and drawn.base_total == @resting.base_total
    and layout.has_details(drawn.slots, @detail_sizes)
    and layout.follows_edges(drawn.slots, @edges)
}

// Given room, the item is alone. It's over its pixel too, if it's a pointer's or can't give way.
spec fn Strip.honors(self, drawn: Layout, pin: Pin, may_give_way: Bool) -> Bool {
  is_fixed = @item_under(pin.pixel) == pin.item
    or (not may_give_way and pin.fits(@resting.item_count, @resting.length))
  if not @has_room_for(pin.item) { return true }
  layout.is_alone(drawn.slots, pin.item)
    and (not is_fixed or layout.keeps_pin(drawn.slots, pin.item, pin.pixel))
}

spec fn Strip.is_unmagnified_by(self, lens: Lens) -> Bool {
  lens.scale <= F64(@resting.length) / F64(@resting.base_total) or lens.min_context == 1.0
}

spec fn Strip.keeps_bundled_item(self, foci: [Focus]) -> Bool {
  @first_hold(foci)?.pin is some(pin)
    and @resting.slot_of(pin.item) is some(slot)
    and slot.is_bundle()
}
