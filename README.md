# fisheye
This package shows a whole table, filmstrip or icon bar in a fixed length. It enlarges the items around one or more *foci*, such as a pointer or a selected row, and compresses the rest. Items that would fall below a pixel are merged into *bundles*. It works out the layout along one axis, and you do the drawing.

## Magnifying a strip
Add the package to your project with `stet add path/to/fisheye my/fisheye`. Make a strip from your items' sizes, and magnify it whenever the foci change. Make a new strip only when the items or the length change.

```stet
import my/fisheye { Lens, Strip }

fn main() {
  // 100,000 rows of 20 pixels, in 600 pixels. A row can show more at 4 pixels, and again at 12.
  strip = Strip.new(List.filled(100_000, 20), 600, detail_sizes: [4, 12])

  // Draw the focus at its base size, and fade out over five rows on each side.
  lens = Lens { scale: 1.0, radius: 100.0 }

  // Do this each time the pointer moves. When it leaves the strip, draw strip.resting.
  layout = strip.magnify([:pointer(300)], lens)
  for slot in layout.slots {
    if slot.detail == 2 { Console.print("row {slot.first}: {slot.size} pixels from {slot.start}") }
  }
}
```
```text
row 50081: 13 pixels from 260
row 50082: 18 pixels from 273
row 50083: 19 pixels from 291
row 50084: 18 pixels from 310
row 50085: 13 pixels from 328
```

A layout's `slots` are in order, and each shows one item or one bundle. A slot holds `count` items from `first` on, and covers `size` pixels from `start` on. Its `detail` is the number of detail sizes that it reaches, or 0 if it `is_bundle()`. To find a slot, call `layout.slot_of(item)` or `layout.slot_at(pixel)`.

## Landing on an exact row
A pointer alone can reach only 600 of those rows. A tracker lets the user point roughly, and then lock the lens or turn the wheel to land on the exact one. Give it each event, and then draw `tracker.layout`.

```stet
import my/fisheye { Lens, Strip, Tracker }

fn show(tracker: Tracker) {
  if tracker.current() is some(row) and tracker.layout.slot_of(row) is some(slot) {
    Console.print("row {row}: {slot.size} pixels from {slot.start}")
  }
}

fn main() {
  strip = Strip.new(List.filled(100_000, 20), 600, detail_sizes: [4, 12])
  var tracker = Tracker.new(strip, Lens { scale: 1.0, radius: 100.0 })
  tracker.move_to(300)
  show(tracker)

  // Unlocked, this move would jump to row 55083.
  tracker.lock()
  tracker.move_to(330)
  show(tracker)

  tracker.step(1)
  show(tracker)
}
```
```text
row 50083: 19 pixels from 291
row 50085: 13 pixels from 328
row 50086: 19 pixels from 320
```

Call `tracker.replace_others(foci)` when the selection changes, and `tracker.leave()` when the pointer leaves the strip.

To see a table, an icon bar and a tracker drawn, run `stet build demo/main.stet -o tmp/demo && tmp/demo > tmp/demo.svg` in this folder.

## Foci, lenses and positions
An *original* position is in the units of the base sizes, and a *magnified* one is in pixels. `layout.to_magnified` and `layout.to_original` map between the two. Like the lookups, they return none outside the strip. A slot's `base_start` and `base_size` give its original extent.

`magnify` takes any number of these foci.

| Focus | Where it puts the lens |
|-|-|
| `:pointer(pixel)` | On the item that `strip.resting` draws at that pixel, which stays under it. |
| `:held(index, pixel)` | On that item, which is drawn alone, as near to that pixel as it can be. |
| `:item(index)` | At an item's center, as for a selected row. |
| `:position(original)` | At an original position, as for a playhead. |

Only the first pointer or held focus stays put, and its item is called the *kept item*. Every other focus is *ordinary*, and just adds a lens. So a second pointer's item can move from under it.

A `Lens` has four settings.
- `scale` is the number of pixels for each unit of base size at a focus, so 2.0 doubles an item.
- `radius` is how far the lens reaches on each side, in the units of the base sizes.
- `falloff` is how it fades from the focus (0) to the radius (1). Use `Falloff.smooth()`, which is the default, `.linear()` or `.flat()`. You can also give your own, as in `.of_heights([1.0, 1.0, 0.0])` or `.of_curve(d => 1.0 - d * d)`.
- `min_context` is the *least context*: distant items keep at least this fraction of their resting size. It's 0.25 by default.

## Limits
- A slow locked pointer skips rows once one side is down to its least context. Steps still reach every row.
- Sizes can jump as a pointer crosses between items near an end.
- A playhead drawn by `to_magnified` can run backward among items that are wide for the radius.
- Selected rows may be bundled, when there are many or their side has no room to spare.
- Every move and step takes longer with more foci, so selecting every row slows all later events. With ten million rows in 2,000 pixels, an event took 2 to 5 ms with a few foci, and several seconds with one on every row.
- With no detail sizes, a locked move leaves a tiny row tiny.

## What's proved
These hold for every layout, whether it's from `magnify` or a tracker.
- The slots' sizes add up to exactly the length, with no gap or overlap, and each is at least a pixel.
- Items keep their order, and each is in exactly one slot.
- Each slot has the right detail level and original extent, and the lookups find the right slot.
- The mappings answer for every position in the strip. They match the slots' starts exactly, keep a position within its slot, and never reverse two positions.

These hold for strips and `magnify`.
- The kept item has a slot to itself, if the length has a pixel for it and for each side that has items.
- If the kept item is a pointer's, it's drawn under that pointer both at rest and after magnifying.
- A pointer further along never picks an earlier item, and the pixels of a two-pixel bundle pick different ones.
- At rest, any two neighbors in a bundle add up to less than two pixels.
- A lens that magnifies nothing gives the resting slots, unless the kept item is bundled at rest.

These hold for a tracker, after any events.
- With three or more pixels, the current item has a slot to itself.
- After a move to a new pixel, the current item is drawn there. If the tracker is locked, it was there before the move too, and otherwise it rests there.
- A step changes the current item by just that many, stopping at the ends, and leaves the pointer's pixel alone.
- New foci never change the current item, the pointer's pixel or the lock. If that item was alone under the pointer, it still is. It loses no detail unless the tracker's own lens is on it afterwards.
- The tracker keeps the last list of foci that it accepted. A refused event changes nothing, and nor does a repeated move, a repeated list or a step that changes no item.

It's also proved that `Strip.new`, `Falloff.of_heights`, `magnify` and a tracker refuse just what's listed under "What's refused", and that `Strip.new` and `magnify` always end. None of the package's functions panics, unless memory runs out or the function that you give `of_curve` panics.

## What's only tested
No proof says how large an item is drawn, so an item with a slot to itself might have just one pixel. These are tested on examples and generated strips, many of them against a slow, plain version.
- Each edge is within a pixel of its exact place. The test allows 0.02 pixels more, rising to about 90 on a strip of 2^53 pixels.
- Under a lens, two neighbors are bundled only if one would be below a pixel and both below two. A bundle is one or two pixels wide.
- The mappings stretch each slot evenly, and undo each other to within rounding.
- The fine rules below hold, where they go beyond the proofs. That covers which item a pointer picks, how foci share the room, where a held item goes, which layout follows each event, and how near to rest items stay when nothing is magnified.
- The falloffs have the right areas, and `of_curve` accepts the right curves.

## The fine rules
### Which item a pointer picks
`strip.item_under(pixel)` returns the pick. The strip's first pixel picks its first item, and its last pixel, if it has more than one, picks its last item. Anywhere else, a bundle's items are shared among its pixels by count, whatever their sizes. A pixel picks the middle item of its share, or the later of two middle ones.

### How foci share the room
Where lenses overlap, the one that gives more decides. The spare room is whatever the least context doesn't need. With no kept item, the lenses all narrow together until they fit in it.

A kept item is placed first. Other foci may enlarge it, but never make it smaller, apart from two pixels of rounding. To the same rounding, a pointer's item has at least the size that an ordinary focus at that point gives it, so near an end it grows toward the side with room.

Each side is then laid out in its own pixels. The lenses narrow together there too, but the kept item's stops once it has half of that side's spare room, and doesn't narrow if it needs less. The other foci share the rest.

### Holding an item
Holding the item that a pointer picks at that pixel gives exactly that pointer's layout. Any other held item has the size that `:item` would give it, with the other foci or without them, whichever is larger. Its pixel *gives way*, as little as it can, where one side's items would get no pixel, would get less than the least context, or would exceed both the lens's scale and the resting scale. Those sizes are judged before rounding. If the length has no pixel for the item and for each side that has items, the focus is an ordinary one.

### A tracker's events
`Tracker.new(strip, lens, others)` keeps the strip, or a copy if you go on using yours. It starts unlocked, with no pointer and no current item, and lays out only the other foci. Its own focus comes before those.

- An unlocked `move_to(pixel)` gives the layout and the item of `:pointer(pixel)`.
- A locked `move_to(pixel)` picks from what's now drawn, as a pointer would. If that item is alone, and was current already or has the strip's highest detail level, the layout doesn't change. Otherwise the item is held at that pixel, which never gives way.
- A move to the pixel that the pointer is already on changes nothing.
- `step(by)` changes the current item, if there is one, and holds the new one at the pointer's pixel. Giving way doesn't move the pointer.
- `lock()` and `unlock()` change nothing that's drawn, and may be repeated.
- `replace_others(others)` leaves the tracker's own lens where it is, even if the pointer has moved on, though items may shift. There are two exceptions: the current item was alone under the pointer and would no longer be, or it doesn't have the lens and would lose a detail level. It's then held as by a locked move.
- `leave()` drops the pointer, the current item and the lock, and lays out only the latest other foci.

### A lens that magnifies nothing
The *resting scale* is the length divided by the total of the base sizes. A lens magnifies nothing if its scale is no more than that, or its `min_context` is 1. A `:held` focus then leaves its item where it rests, and no events take any item more than three pixels from rest. Where the usual pick from a bundle would push one further, a locked move picks the bundle's item that rests nearest the pointer.

### What's refused
- `Strip.new` fails if there are no items, if a base size or the length is below 1, or if the length or the sizes' total is above 2^53.
- A list with a focus outside the strip fails with `FocusOutside`, which has the index of the first such focus. A move outside the strip fails with `PixelOutside`.
- A falloff needs two or more heights, which start finite and above 0, and never rise or go negative.
- A lens's numbers are checked as you make it, and a bad one panics. `scale` and `radius` have to be finite and above 0, and `min_context` from 0 to 1. Check a number from outside with `Positive.of` or `Fraction.of` first.

### Precision
A strip at rest is worked out exactly, but how far a lens moves each edge is worked out to about 15 digits. So a lens that moves items by many billions of pixels may bundle some that have only just a pixel, and near 2^53, some that have a few. Positions are F64s, so beyond 2^52 a focus or a mapping's answer is rounded to a whole number.
