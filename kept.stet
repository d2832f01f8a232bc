// Lays a strip out around its kept item, which is that of the first pointer or held focus.
//
// A Pin is just an item and a pixel. The kept item's pin goes through three steps:
// - A Hold is what was asked for.
// - A KeptFocus adds what that means on this strip.
// - An Anchor is where the item really goes, which pointer.stet or held.stet decides.

part of fisheye

// The pixel may give way in a hold from `magnify` or a tracker's step. It can't in one from a move,
// locked or not, or from `replace_others`. A pointer's never does, whatever its hold says.
data Hold { pin: Pin, may_give_way: Bool }

// `center` is the original position of the kept item's lens.
data KeptFocus { hold: Hold, is_pointer: Bool, center: F64 }

// The pin after any giving way, and how far the item's two edges move.
data Anchor { pin: Pin, shifts: Shifts }

fn find_kept(foci: [Focus]) -> Int? { foci.find_where(focus => focus is :pointer(_) | :held(_, _)) }

// Returns what the first pointer or held focus asks for. A pointer holds the item that it picks.
fn Strip.first_hold(self, foci: [Focus]) -> Hold? {
  pin = match foci[try find_kept(foci)] {
    :pointer(pixel) => Pin { item: try @item_under(pixel), pixel }
    :held(item, pixel) => Pin { item, pixel }
    :item(_) | :position(_) => return none
  }

  Hold { pin, may_give_way: true }
}

// Holding the item that a pointer picks at that pixel is the same as pointing there.
fn Strip.kept_focus(self, hold: Hold) -> KeptFocus {
  proved require @is_inside(:held(hold.pin.item, hold.pin.pixel))

  Pin { item, pixel } = hold.pin
  is_pointer = @item_under(pixel) == item
  center = if is_pointer { @position_under(pixel) else never } else { @position_in(item, 0.5) }
  KeptFocus { hold, is_pointer, center }
}

// The kept item's place is settled first, and each side is then magnified in the pixels it's left.
fn Strip.magnify_around(self, kept: KeptFocus, magnifier: Magnifier) -> Layout {
  proved require @is_sound(kept) and @has_room_for(kept.hold.pin.item)
  claim @is_shown_by(result) and @honors(result, kept.hold.pin, kept.hold.may_give_way)

  anchor = if kept.is_pointer {
    @pointer_anchor(kept.hold.pin, kept.center, magnifier)
  } else {
    @held_anchor(kept.hold, magnifier)
  }

  Anchor { pin, shifts } = anchor
  (before, after) = @sides_of(pin.item)
  warp_before = magnifier.side_warp(before, Shifts { end: shifts.start })
  warp_after = magnifier.side_warp(after, Shifts { start: shifts.end })
  @pack_around(pin, position => warp_before.shift(position), position => warp_after.shift(position))
}

// The two functions say how many pixels an original position moves, on each side of the kept item.
fn Strip.pack_around(
  self,
  pin: Pin,
  shift_before: pure fn(F64) -> F64,
  shift_after: pure fn(F64) -> F64,
) -> Layout {
  require @edges.size >= 2, pin.fits(@edges.size - 1, @resting.length)

  pixel: Size = pin.pixel
  next_pixel: Size = pixel + 1
  (rest, item_start) = (@exact_rest(), @edges[pin.item])
  layout.pack(@edges, @resting.length, @detail_sizes, pin, (from, to) => {
    midpoint.warped(from, to, edge => {
      place = rest.at(edge)

      // The kept item takes all of its pixel, so its neighbors are judged by what's left.
      if edge <= item_start {
        place.moved(min(shift_before(F64(edge)), place.distance_to(pixel)))
      } else {
        place.moved(max(shift_after(F64(edge)), place.distance_to(next_pixel)))
      }
    })
  })
}

// Returns the first and last pixels for an item that leave one for each side that has items.
fn Strip.pixels_for(self, item: Int) -> (Int, Int) {
  first = if item > 0 { 1 } else { 0 }
  last = if item < @resting.item_count - 1 { @resting.length - 2 } else { @resting.length - 1 }
  (first, last)
}

fn Strip.has_room_for(self, item: Int) -> Bool {
  (first, last) = @pixels_for(item)
  first <= last
}

// Returns how many pixels the kept item would gain if its focus were an ordinary one. The others
// may add to that, but never take from it.
fn Strip.ordinary_growth(self, item: Int, magnifier: Magnifier) -> F64 {
  require 0 <= item < @edges.size - 1

  (before, after) = @sides_of(item)
  own = magnifier.without_others()
  alone = @ordinary_warp(own)
  among = @ordinary_warp(magnifier)
  max(
    alone.shift(after.start) - alone.shift(before.end),
    among.shift(after.start) - among.shift(before.end),
  )
}

// Returns the original positions before an item, and those after it.
fn Strip.sides_of(self, item: Int) -> (Span, Span) {
  require 0 <= item < @edges.size - 1

  (span_to(@edges[item]), Span { start: F64(@edges[item + 1]), end: F64(@resting.base_total) })
}

spec fn Strip.can_keep(self, pin: Pin) -> Bool {
  @is_inside(:held(pin.item, pin.pixel)) and @has_room_for(pin.item)
}

// It's on this strip, and is a pointer's just if a pointer picks its item.
spec fn Strip.is_sound(self, kept: KeptFocus) -> Bool {
  Pin { item, pixel } = kept.hold.pin
  @is_inside(:held(item, pixel)) and kept.is_pointer == (@item_under(pixel) == item)
}
