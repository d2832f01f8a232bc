// Fits a strip of items into a fixed length, enlarging those near a focus and compressing the rest.
//
// There are two kinds of position. An original position is measured in the units of the base sizes,
// from 0 to their total. A magnified position is measured in pixels, from 0 to the length.

pub module

part held, tracker, proofs/bundles

must not panic

import ./extent
import ./falloff
import ./layout { Pin }
import ./midpoint { Even }
import ./warp { Shifts, Span, Warp }

pub type Falloff = falloff.Falloff
pub type FalloffError = falloff.FalloffError
pub type Fraction = warp.Fraction
pub type Layout = layout.Layout
pub type Lens = warp.Lens
pub type Positive = warp.Positive
pub type Slot = layout.Slot

// The largest length, and the largest total of the base sizes, which is 2^53.
pub const max_extent = extent.max_extent

// Why a strip couldn't be made. `bad_size` holds the item's index.
pub type StripError = no_items | bad_size(Int) | total_too_large | bad_length

StripError is Shown {
  fn text(self) -> Text {
    match self {
      :no_items => "a strip needs at least one item"
      :bad_size(item) => "the base size of item {item} is less than 1"
      :total_too_large => "the base sizes add up to more than {max_extent}"
      :bad_length => "the length has to be from 1 to {max_extent} pixels"
    }
  }
}

// What the user is attending to.
pub type Focus =
  | pointer(Int)    // The item under this pixel of the resting layout.
  | held(Int, Int)  // An item, and the pixel to draw it over.
  | item(Int)       // The center of the item with this index, such as a selected row.
  | position(F64)   // An original position, such as a playhead.

// A focus isn't on the strip. This holds its index among the foci.
pub data FocusOutside { index: Int }

FocusOutside is Shown {
  fn text(self) -> Text { "focus {@index} is outside the strip" }
}

// Items in a fixed length. Keep it until the items or the length change.
pub type Strip {
  edges: List<Size>,  // The original position where each item starts, and then the total.
  detail_sizes: List<Int>,
  pub readonly resting: Layout,  // The layout with no focus, in proportion to the base sizes.
}
  claim @edges.size == @resting.item_count + 1 and layout.are_edges(@edges)
  claim @resting.base_total == @edges[@resting.item_count]
  claim layout.follows_edges(@resting.slots, @edges)
  claim layout.has_details(@resting.slots, @detail_sizes)

// `detail_sizes` are the sizes in pixels at which an item can show more. An item's detail level is
// how many of them it reaches.
pub fn Strip.new(base_sizes: [Int], length: Int, detail_sizes: [Int] = []) -> Strip
    fails StripError {
  claim terminates
  claim succeeds
    == (1 <= length <= max_extent
      and base_sizes.size >= 1
      and base_sizes.all(size => size >= 1)
      and base_sizes.sum() <= max_extent)
  claim if succeeds {
    result.resting.length == length
      and result.resting.item_count == base_sizes.size
      and result.detail_sizes == detail_sizes
      and layout.has_details(result.resting.slots, detail_sizes)
  }

  claim if succeeds { are_running_totals(result.edges, base_sizes) }

  // Any two neighbors in a bundle add up to less than two pixels, so one is below a pixel.
  claim if succeeds {
    every slot in result.resting.slots {
      every item in slot.first + 1..slot.first + slot.count {
        (base_sizes[item - 1] + base_sizes[item]) * length < 2 * base_sizes.sum()
      }
    }
  }

  if base_sizes.is_empty() { fail :no_items }
  if not (1 <= length <= max_extent) { fail :bad_length }

  edges = edges_of(base_sizes)
  even = Even.new(edges[base_sizes.size], length)
  resting = layout.pack(edges, length, detail_sizes, none, (from, to) => even.between(from, to))
  prove every slot in resting.slots {
    every item in slot.first + 1..slot.first + slot.count {
      (base_sizes[item - 1] + base_sizes[item]) * length < 2 * base_sizes.sum()
    }
  } by {
    sharing_a_pixel_means_small(base_sizes, edges, even, slot.first, slot.first + slot.count - 1)
  }

  Strip { edges, detail_sizes, resting }
}

// Returns the item that a pointer at this pixel picks, or none if the pixel is outside the strip.
// It's one that the resting layout draws there. In a bundle, the first and last pixels of the strip
// pick its first and last items, and any other pixel picks the middle one of its share of them.
pub fn Strip.item_under(self, pixel: Int) -> Int? {
  claim (result is not none) == (0 <= pixel < @resting.length)
  claim if result is some(item) {
    @resting.slot_at(pixel) is some(slot) and slot.has_item(item)
  }

  layout.item_under(@resting, pixel)
}

// Lays the strip out with a lens on each focus. Where lenses overlap, the one that gives more
// decides.
//
// Only the first pointer or held focus stays put. Its item is drawn alone, if the length has a
// pixel for it and one for each side that has items. A pointer's item stays under it, and a held
// item's pixel gives way where one side would have too few pixels or too many. Other foci never
// make that item smaller, and leave its lens at least half of each side's spare room if it needs
// it.
pub fn Strip.magnify(self, foci: [Focus], lens: Lens) -> Layout fails FocusOutside {
  claim terminates
  claim succeeds == foci.all(focus => @is_inside(focus))
  claim if fails FocusOutside { index } { foci.find_where(focus => not @is_inside(focus)) == index }
  claim if succeeds { @is_shown_by(result) }
  claim if succeeds and @first_pin(foci) is some(pin) { @honors(result, pin, may_give_way: true) }

  // A lens that magnifies nothing changes nothing, unless the pinned item has to leave a bundle.
  claim if succeeds and @is_unmagnified_by(lens) and not @pins_bundled_item(foci) {
    result.slots == @resting.slots
  }

  @lay_out(foci, lens, may_give_way: true)
}

// A held item's pixel may give way, except in a tracker's locked move.
fn Strip.lay_out(self, foci: [Focus], lens: Lens, may_give_way: Bool) -> Layout fails FocusOutside {
  claim if succeeds and @first_pin(foci) is some(pin) { @honors(result, pin, may_give_way) }

  centers = @centers_of(foci)
  if @first_pin(foci) is some(pin) and @has_room_for(pin.item) {
    return @magnify_pinned(pin, centers, lens, may_give_way)
  }

  whole = @unpinned_warp(centers, lens)
  if whole.is_even() { return @resting }

  even = @even()
  layout.pack(@edges, @resting.length, @detail_sizes, none, (from, to) => {
    midpoint.warped(from, to, position => even.at(position).moved(whole.shift(F64(position))))
  })
}

// Returns the original positions of the foci, in order.
fn Strip.centers_of(self, foci: [Focus]) -> List<F64> fails FocusOutside {
  claim succeeds == foci.all(focus => @is_inside(focus))
  claim if fails FocusOutside { index } { foci.find_where(focus => not @is_inside(focus)) == index }
  claim if succeeds { warp.never_falls(result) }

  pinned = find_pinned(foci)
  var centers = List<F64>()
  for index, focus in foci {
    centers.push(@center_of(focus, index == pinned) else fail FocusOutside { index })
  }

  centers.sort()
  centers
}

fn Strip.unpinned_warp(self, centers: [F64], lens: Lens) -> Warp {
  proved require warp.never_falls(centers)

  Warp.new(span_to(@resting.base_total), Shifts {}, @even().scale, centers, lens)
}

// Returns how many pixels an item gains from an ordinary focus at `center`, which is one of
// `centers`. The others may add to that, but never take from it.
fn Strip.ordinary_growth(self, item: Int, center: F64, centers: [F64], lens: Lens) -> F64 {
  require 0 <= item < @edges.size - 1
  proved require warp.never_falls(centers)

  (before, after) = @sides_of(item)
  own = [center]
  alone = @unpinned_warp(own, lens)
  among = @unpinned_warp(centers, lens)
  max(
    alone.shift(after.start) - alone.shift(before.end),
    among.shift(after.start) - among.shift(before.end),
  )
}

fn find_pinned(foci: [Focus]) -> Int? {
  foci.find_where(focus => focus is :pointer(_) | :held(_, _))
}

// Returns the item that's asked to stay put, and where.
fn Strip.first_pin(self, foci: [Focus]) -> Pin? {
  match foci[try find_pinned(foci)] {
    :pointer(pixel) => Pin { item: try @item_under(pixel), pixel }
    :held(item, pixel) => Pin { item, pixel }
    :item(_) | :position(_) => none
  }
}

fn Strip.magnify_pinned(self, pin: Pin, centers: [F64], lens: Lens, may_give_way: Bool) -> Layout {
  proved require @is_inside(:held(pin.item, pin.pixel)) and @has_room_for(pin.item)
  proved require warp.never_falls(centers)

  slot = @resting.slot_of(pin.item) else never
  can_rest = not slot.is_bundle() and (may_give_way or slot.has_pixel(pin.pixel))
  if can_rest and not warp.magnifies(lens, @even().scale) { return @resting }

  pointer = @pointer_at(pin.pixel) else never
  anchor = if pointer.pin == pin {
    @pointer_anchor(pointer, centers, lens)
  } else {
    @held_anchor(pin, centers, lens, may_give_way)
  }

  @magnify_around(anchor, centers, lens)
}

// The kept item, which is the one that stays put, where its focus is, and how far its edges move.
data Anchor { pin: Pin, center: F64, edges: Shifts }

// The kept item's place is settled first, and each side is then magnified in the pixels it's left.
fn Strip.magnify_around(self, anchor: Anchor, centers: [F64], lens: Lens) -> Layout {
  require @edges.size >= 2, anchor.pin.fits(@edges.size - 1, @resting.length)
  proved require warp.never_falls(centers)

  Anchor { pin, center, edges } = anchor
  pixel: Size = pin.pixel
  next_pixel: Size = pixel + 1
  even = @even()
  (before, after) = @sides_of(pin.item)
  warp_before = Warp.new(before, Shifts { end: edges.start }, even.scale, centers, lens, center)
  warp_after = Warp.new(after, Shifts { start: edges.end }, even.scale, centers, lens, center)

  layout.pack(@edges, @resting.length, @detail_sizes, pin, (from, to) => {
    midpoint.warped(from, to, edge => {
      (place, position) = (even.at(edge), F64(edge))

      // The pinned item takes all of its pixel, so its neighbors are judged by what's left.
      if position <= before.end {
        place.moved(min(warp_before.shift(position), place.distance_to(pixel)))
      } else {
        place.moved(max(warp_after.shift(position), place.distance_to(next_pixel)))
      }
    })
  })
}

// Other foci may push either edge of a pointer's item further out, but never pull it in. If it's
// still smaller than an ordinary focus would make it, as near an end, it grows toward the room.
fn Strip.pointer_anchor(self, pointer: Pointer, centers: [F64], lens: Lens) -> Anchor {
  require 0 <= pointer.pin.item < @edges.size - 1, 0 <= pointer.pin.pixel < @resting.length
  proved require warp.never_falls(centers)

  alone = @pointed_edges(pointer, [pointer.original], lens)
  among = @pointed_edges(pointer, centers, lens)
  edges = Shifts { start: min(alone.start, among.start), end: max(alone.end, among.end) }
  growth = @ordinary_growth(pointer.pin.item, pointer.original, centers, lens)
  Anchor {
    pin: pointer.pin,
    center: pointer.original,
    edges: @grown(pointer.pin.item, edges, growth, lens),
  }
}

// Moves an item's edges out until it has gained `growth` pixels. Each side gives the same fraction
// of what it can still spare.
fn Strip.grown(self, item: Int, edges: Shifts, growth: F64, lens: Lens) -> Shifts {
  require 0 <= item < @edges.size - 1

  (before, after) = @sides_of(item)
  spare_before = warp.spare_pixels(before, @even().scale, lens) + edges.start
  spare_after = warp.spare_pixels(after, @even().scale, lens) - edges.end
  (missing, spare) = (growth - edges.gained(), spare_before + spare_after)
  if not (missing > 0.0 and spare > 0.0) { return edges }

  Shifts {
    start: edges.start - missing * (spare_before / spare),
    end: edges.end + missing * (spare_after / spare),
  }
}

// Returns how far the edges of a pointer's item move, if the point under the pointer doesn't, and
// each side of that point is magnified in its own pixels.
fn Strip.pointed_edges(self, pointer: Pointer, centers: [F64], lens: Lens) -> Shifts {
  require 0 <= pointer.pin.item < @edges.size - 1, 0 <= pointer.pin.pixel < @resting.length
  proved require warp.never_falls(centers)

  (before, after) = span_to(@resting.base_total).split(pointer.original)

  // The pointer is anchored to its slot as drawn, which is this far from its exact resting place.
  // The difference fades out toward each end. That squeezes one side, so it only goes as far as
  // that side can spare, and the pin does the rest.
  even = @even()
  whole = pointer.original.to_int_clamped(0, max_extent)
  at_rest = even.at(whole).moved((pointer.original - F64(whole)) * even.scale)
  wanted = at_rest.distance_to(pointer.pin.pixel) + pointer.along
  drift = if wanted < 0.0 {
    max(wanted, -warp.spare_pixels(before, even.scale, lens))
  } else {
    min(wanted, warp.spare_pixels(after, even.scale, lens))
  }

  warp_before = Warp.new(before, Shifts { end: drift }, even.scale, centers, lens)
  warp_after = Warp.new(after, Shifts { start: drift }, even.scale, centers, lens)
  Shifts {
    start: warp_before.shift(F64(@edges[pointer.pin.item])),
    end: warp_after.shift(F64(@edges[pointer.pin.item + 1])),
  }
}

// What a pointer is over, its original position, and how far through its pixel it is.
data Pointer { pin: Pin, original: F64, along: F64 }

fn Strip.pointer_at(self, pixel: Int) -> Pointer? {
  claim (result is not none) == (0 <= pixel < @resting.length)
  claim if result is some(pointer) {
    pointer.pin.pixel == pixel and @item_under(pixel) == pointer.pin.item
  }

  item = try @item_under(pixel)
  slot = try @resting.slot_at(pixel)
  along = @along(pixel)
  fraction = if slot.is_bundle() {
    along
  } else {
    (F64(pixel - slot.start) + along) / F64(slot.size)
  }

  Pointer { pin: Pin { item, pixel }, original: @position_in(item, fraction), along }
}

// A pixel is a range, and may hold a whole item. The pointer is taken to be as far through that
// range as it is along the strip, so that near an end the item grows toward the side with room.
fn Strip.along(self, pixel: Int) -> F64 { (F64(pixel) + 0.5) / F64(@resting.length) }

// Returns the original position of a focus, or none if it's outside the strip. A held focus is at
// its item's center, unless it stays put where a pointer would pick that item.
fn Strip.center_of(self, focus: Focus, is_pinned: Bool) -> F64? {
  claim (result is not none) == @is_inside(focus)

  match focus {
    :pointer(pixel) => @pointer_at(pixel)?.original
    :held(item, pixel) if is_pinned and @item_under(pixel) == item => @pointer_at(pixel)?.original
    :held(item, pixel) if 0 <= item < @resting.item_count and 0 <= pixel < @resting.length =>
      @position_in(item, 0.5)
    :item(item) if 0 <= item < @resting.item_count => @position_in(item, 0.5)
    :position(position) if 0.0 <= position <= F64(@resting.base_total) => position
    :held(_, _) | :item(_) | :position(_) => none
  }
}

// Returns the original position that's a fraction of the way through an item.
fn Strip.position_in(self, item: Int, fraction: F64) -> F64 {
  require 0 <= item < @edges.size - 1

  F64(@edges[item]) + fraction * F64(@edges[item + 1] - @edges[item])
}

// Returns the original positions before an item, and those after it.
fn Strip.sides_of(self, item: Int) -> (Span, Span) {
  require 0 <= item < @edges.size - 1

  (span_to(@edges[item]), Span { start: F64(@edges[item + 1]), end: F64(@resting.base_total) })
}

fn Strip.even(self) -> Even { Even.new(@resting.base_total, @resting.length) }

fn span_to(end: Int) -> Span { Span { start: 0.0, end: F64(end) } }

fn edges_of(base_sizes: [Int]) -> List<Size> fails StripError {
  claim succeeds == (base_sizes.all(size => size >= 1) and base_sizes.sum() <= max_extent)
  claim if succeeds {
    are_running_totals(result, base_sizes) and layout.are_edges(result)
  }

  var edges: List<Size> = [0], total = 0
  edges.reserve(base_sizes.size)
  for item, size in base_sizes {
    invariant total == base_sizes[..item].sum() and 0 <= total <= max_extent
    invariant edges.size == item + 1 and edges[item] == total and layout.are_edges(edges)

    if size < 1 { fail :bad_size(item) }
    if size > max_extent - total { fail :total_too_large }
    total += size
    edges.push(total)
  }

  edges
}

spec fn are_running_totals(edges: [Size], base_sizes: [Int]) -> Bool {
  edges.size == base_sizes.size + 1
    and every at in 0..edges.size { edges[at] == base_sizes[..at].sum() }
}

spec fn Strip.is_inside(self, focus: Focus) -> Bool {
  match focus {
    :pointer(pixel) => 0 <= pixel < @resting.length
    :held(item, pixel) => 0 <= item < @resting.item_count and 0 <= pixel < @resting.length
    :item(item) => 0 <= item < @resting.item_count
    :position(position) => 0.0 <= position <= F64(@resting.base_total)
  }
}

spec fn Strip.is_shown_by(self, drawn: Layout) -> Bool {
  drawn.length == @resting.length
    and drawn.item_count == @resting.item_count
    and drawn.base_total == @resting.base_total
    and layout.has_details(drawn.slots, @detail_sizes)
    and layout.follows_edges(drawn.slots, @edges)
}

// Given room, the item is alone. It's over its pixel too, if it's a pointer's or can't give way.
spec fn Strip.honors(self, drawn: Layout, pin: Pin, may_give_way: Bool) -> Bool {
  is_fixed = @item_under(pin.pixel) == pin.item
    or (not may_give_way and pin.fits(@resting.item_count, @resting.length))
  if not @has_room_for(pin.item) { return true }
  layout.is_alone(drawn.slots, pin.item)
    and (not is_fixed or layout.keeps_pin(drawn.slots, pin.item, pin.pixel))
}

spec fn Strip.is_unmagnified_by(self, lens: Lens) -> Bool {
  lens.scale <= F64(@resting.length) / F64(@resting.base_total) or lens.min_context == 1.0
}

spec fn Strip.pins_bundled_item(self, foci: [Focus]) -> Bool {
  @first_pin(foci) is some(pin) and @resting.slot_of(pin.item) is some(slot) and slot.is_bundle()
}
