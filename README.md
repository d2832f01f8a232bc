# fisheye
Shows a whole table, filmstrip or icon bar in a fixed length, by enlarging the items around one or more foci and compressing the rest. Items that would fall below a pixel are merged into bundles. It works out the layout along one axis, and you do the drawing.

Add it to a project with `stet add path/to/fisheye my/fisheye`, and then:

```stet
import my/fisheye { Lens, Strip }

fn main() {
  // 100,000 rows of 20 pixels, in 600 pixels. A row can show more at 4 pixels, and again at 12.
  strip = Strip.new(List.filled(100_000, 20), 600, detail_sizes: [4, 12])

  // Draw the focus at its base size, and fade out over five rows on each side.
  lens = Lens { scale: 1.0, radius: 100.0 }

  // Do this each time the pointer moves. When it leaves the strip, draw strip.resting.
  layout = strip.magnify([:pointer(300)], lens)
  for slot in layout.slots {
    if slot.detail == 2 { Console.print("row {slot.first}: {slot.size} pixels from {slot.start}") }
  }
}
```
```text
row 50081: 13 pixels from 260
row 50082: 18 pixels from 273
row 50083: 19 pixels from 291
row 50084: 18 pixels from 310
row 50085: 13 pixels from 328
```

A pointer alone can only reach 600 of those rows. A tracker lets the user point roughly, and then lock the lens or turn the wheel to land on the exact one:

```stet
import my/fisheye { Lens, Strip, Tracker }

fn show(tracker: Tracker) {
  if tracker.current() is some(row) and tracker.layout.slot_of(row) is some(slot) {
    Console.print("row {row}: {slot.size} pixels from {slot.start}")
  }
}

fn main() {
  strip = Strip.new(List.filled(100_000, 20), 600, detail_sizes: [4, 12])
  var tracker = Tracker.new(strip, Lens { scale: 1.0, radius: 100.0 })
  tracker.move_to(300)
  show(tracker)

  // Unlocked, this move would jump to row 55083.
  tracker.lock()
  tracker.move_to(330)
  show(tracker)

  tracker.step(1)
  show(tracker)
}
```
```text
row 50083: 19 pixels from 291
row 50085: 13 pixels from 328
row 50086: 19 pixels from 320
```

demo/main.stet draws a table, an icon bar and a tracker's events. To see them, run `stet build demo/main.stet -o tmp/demo && tmp/demo > tmp/demo.svg`.

## What you give
**`Strip.new(base_sizes, length, detail_sizes)`** takes whole numbers. It fails if there are no items, if a base size or the length is below 1, or if the length or the sizes' total is above 2^53. Make a new strip when the items or the length change.

An *original* position is in the units of the base sizes, from 0 to their total. A *magnified* position is in pixels, from 0 to the length.

**`strip.magnify(foci, lens)`** takes any number of foci, and fails if one is outside the strip. Where lenses overlap, the one that gives more decides.

| Focus | Where it is |
|-|-|
| `:pointer(pixel)` | On the item that `strip.resting` draws at that pixel. `strip.item_under(pixel)` says which. That item stays under it. |
| `:held(index, pixel)` | On that item, which is drawn alone over that pixel. |
| `:item(index)` | At an item's center, as for a selected row. |
| `:position(original)` | At an original position, as for a playhead. |

Only the first pointer or held focus stays put, and its item is the *kept item*. A later one just puts a lens on its item.

| Lens field | What it means |
|-|-|
| `scale` | Pixels for each unit of base size at a focus: 1.0 is the base size, and 2.0 is double. At or below the resting scale, which is the length over the sizes' total, it magnifies nothing. |
| `radius` | How far it reaches on each side, in the units of the base sizes. |
| `falloff` | `Falloff.smooth()` (the default), `.linear()`, `.flat()`, or your own, as in `.of_heights([1.0, 1.0, 0.0])` or `.of_curve(d => 1.0 - d * d)`. A curve runs from the focus (0) to the radius (1). One that rises or goes negative is refused. |
| `min_context` | Distant items keep at least this fraction of their resting size, 0.25 by default. If the lenses need more room than that leaves, they narrow, as described below. |

`scale` and `radius` have to be finite and above 0, and `min_context` from 0 to 1. Making a Lens with any other value panics, so check one that comes from outside with `Positive.of` or `Fraction.of`.

## How foci share the room
The room that can be spared is whatever `min_context` doesn't need. With no kept item, the lenses all narrow together until they fit in it.

A kept item comes first. Other foci may enlarge it, but never make it smaller than it would be without them, apart from up to two pixels of rounding. To that same rounding, a pointer's item has at least the size that an ordinary focus at that point gives it. So where one side is short of room, as near an end, it grows toward the other, and stays under the pointer.

Each side of it is then laid out in its own pixels. There the lenses narrow together too, but the kept item's stops once it has half of the room that the side can spare, so it isn't narrowed if it needs less. The other foci share the rest, even if that bundles selected rows.

## Holding an item
Holding the item that a pointer picks at that pixel gives exactly that pointer's layout. Any other held item has the size that `:item` would give it, with the other foci or without them, whichever is larger before rounding, and grows toward the side with room. Its pixel gives way, as little as it can, where the items on one side:
- would get no pixel,
- would get less than `min_context`, or
- could only fill that side by exceeding both the lens's scale and the resting scale.

The last two are judged before rounding, and mean that a lens that magnifies nothing leaves the item where it rests. If the length has no pixel for the item and for each side that has items, it's an ordinary focus on its item.

## Tracking a pointer
**`Tracker.new(strip, lens, others)`** follows one user's pointer. Any other foci come after its own, and it fails if one is outside the strip. It keeps the strip, or a copy if you go on using yours. After each event, draw `tracker.layout`. `tracker.current()` is the current item, if any. It starts unlocked, with no pointer and no current item, and lays out only the other foci.

| Event | What it does |
|-|-|
| `move_to(pixel)`, unlocked | Gives the layout and the item of `:pointer(pixel)`. |
| `move_to(pixel)`, locked | The item that's now drawn there becomes current, picked from a bundle as a pointer would. If it's alone, and was current already or has the strip's highest detail level, the layout doesn't change. Otherwise it's held at that pixel, which never gives way. |
| `step(by)` | Changes the current item by that many, stopping at the ends, and holds it at the pointer's pixel. Giving way doesn't move the pointer. With no current item, or no change of item, nothing changes. |
| `lock()`, `unlock()` | Change nothing that's drawn, and may be repeated. |
| `replace_others(others)` | Replaces the other foci, as when rows are selected or deselected, and lays them out after its own. The current item, the pointer's pixel and the lock don't change. |
| `leave()` | Drops the pointer, the current item and the lock, and lays out only the latest other foci. |

A move to the pixel that the pointer is already on changes nothing. A move outside the strip fails with `PixelOutside`, and changes nothing.

Under a lens that magnifies nothing, every item stays within three pixels of where it rests, however the pointer moves. Where the usual pick from a bundle would push an item further than that, a locked move picks the one in the bundle that rests nearest the pointer.

Giving `replace_others` the list that it already has changes nothing. A list with a focus outside the strip fails with `FocusOutside`, which names the first such by its place in your list, and changes nothing.

New foci leave the tracker's own lens where it is, even if a locked move has taken the pointer elsewhere, though items may shift to make room for them. There are two exceptions, as when you deselect the row that you're on: the current item was alone under the pointer and would no longer be, or it doesn't have the lens and would drop to a lower detail level. That item is then held at the pointer's pixel, as by a locked move.

## What you get
A layout's `slots` are in order, and each shows one item or one bundle.

| Slot field | What it means |
|-|-|
| `first`, `count` | Its items. `is_bundle()` says whether there's more than one. |
| `start`, `size` | Its extent, in whole pixels. |
| `detail` | How many of the detail sizes it reaches. It's 0 for a bundle. |
| `base_start`, `base_size` | Its extent in original positions. |

`layout.slot_of(item)` and `layout.slot_at(pixel)` find a slot. `layout.to_magnified(original)` and `layout.to_original(magnified)` map positions, as F64s. All four return none outside the strip.

`Strip.new` visits every item, and `magnify` and a tracker's events only search for each slot's edge. With ten million rows in 2,000 pixels, making the strip took about 0.1 s, a pointer 4 ms, and a step, a locked move or selecting a row 2 ms (test/large.stet). The time also grows with the number of foci: 100,000 took 20 ms, and one on every row 5 s.

## How precise it is
The rules on bundling and mappings hold to this precision.

A strip at rest is worked out exactly. How far a lens moves each edge is worked out in F64s, to about 15 digits. So a lens that moves items by many billions of pixels may bundle some that have only just a pixel, and near 2^53, some that have a few.

A position is an F64 too, so beyond 2^52 a focus or a mapping's answer is rounded to a whole number.

## What's proved
No proof says how large anything is drawn, at rest or under a lens. So an item that's "alone" below has a slot to itself, but that may be just one pixel.

For every strip, lens and list of foci:
- The slots' sizes add up to exactly the length, with no gap or overlap, and each is at least a pixel.
- Items keep their order, and every item is in exactly one slot.
- If a pointer comes before any other pointer or held focus, its item is one that the resting layout draws at its pixel, and is still there after magnifying. It's alone, unless the whole strip is one pixel.
- If a held focus comes first instead, its item is alone, provided that the length has a pixel for it and for each side that has items. Where it's drawn, and how its pixel gives way, is only tested.
- A pointer further along never picks an earlier item, and the two pixels of a two-pixel bundle pick different ones. Just which item of a bundle it picks is only tested.
- At rest, any two neighbors in a bundle add up to less than two pixels, so one of them is below a pixel. Under a lens, that's only tested.
- A lens that magnifies nothing gives the resting slots, unless the item of the first pointer or held focus is bundled at rest.
- Each slot's `base_start` and `base_size`, and the layout's `base_total`, are the sums of the base sizes that you gave.
- The mappings return none just for a position outside the strip. They take each slot's start in one kind of position exactly to its start in the other, keep a position within its slot (ends included), and never reverse two positions. That they stretch a slot evenly, and undo each other, is only tested.
- An item's detail level is the number of detail sizes that it reaches, and a bundle's is 0.
- `slot_of` and `slot_at` find the right slot for every item and pixel.
- `Strip.new` and `magnify` always end, and fail just for the reasons given above. `magnify` names the first focus that's outside.
- `Falloff.of_heights` accepts just the lists of two or more heights that start finite and above 0, and never rise or go negative.
- None of the package's functions panics, short of running out of memory, or a panic in a function that you give `of_curve`.

For a tracker, after any events:
- The sizes add up to the length, and items keep their order, each in exactly one slot. What's proved of details, lookups and mappings holds too.
- With three or more pixels, the current item is drawn alone.
- After a move to a new pixel, the current item is drawn there. If the tracker is locked, that item was drawn there before the move too. If not, it's one that the resting layout draws there.
- A step changes the current item by just that many, stopping at the ends, and leaves the pointer's pixel alone. So steps of one reach every item in order. That the item comes to the pointer is only tested.
- A move fails just outside the strip. A refused move, a move to the pointer's own pixel and a step that changes no item all change nothing.
- Replacing the other foci never changes the current item, the pointer's pixel or the lock. If the current item was alone under the pointer, it still is. Its detail level doesn't fall unless the tracker's own lens is on it afterwards.
- `replace_others` refuses a list just if a focus is outside the strip, and names the first such. A refused list, or the one that the tracker already has, changes nothing.
- If `replace_others` accepts a list, the tracker keeps it, and no other event changes it. That the layout shows those foci, and that the tracker's own lens stays where it is, is only tested.

tracker.stet states the tracker's rules, and proved.stet states the main ones of the rest through the public calls.

## What's checked at run time
The ranges of a Lens's numbers are checked where you make it.

## What's only tested
How large each item comes out, and which are bundled under a lens, is compared with a slow, plain version (tests/model.tests). That covers the built-in falloffs, a user's own, held foci, and dozens of foci in any order:
- Each slot's edges are within a pixel of their exact places.
- Of any two neighbors in a bundle, one would be below a pixel, and both would be below two. Beside the pointer, that's after its item has taken a whole pixel. A bundle is one or two pixels wide.
- The mappings stretch each slot evenly, reach the end of the strip, and undo each other to within rounding.

The first two allow the plain version to be out by 0.02 pixels. tests/limits.tests repeats all three with totals and lengths up to 2^53. There the allowance grows with the length and the lens, to about 90 pixels at the limit, so small items on the longest strips also have exact examples.

tests/context.tests checks, without the plain version, that distant items aren't bundled while `min_context` leaves them a pixel. tests/held.tests checks, also without it, that a held item is never too large, that it's over any pixel that suits both sides, and that holding a pointer's item gives its layout.

tests/kept.tests checks, also without it, how foci share the room: that others never make the kept item smaller, that a pointer's item has an ordinary focus's size, and that a flat lens keeps what fits in half of each side's spare room. tests/unmagnified.tests checks that under a lens that magnifies nothing, no item moves more than three pixels or gains more than two, through any events.

Which layout a tracker shows after each event, whether new foci move its own lens, which item it picks from a bundle, and what locking and leaving do, are compared with a plain reading of the rules (tests/events.tests). Where an item is kept at a pixel that `:held` would have let give way, that checks only the item's place and largest size, and the width of bundles. Under a lens that magnifies nothing, it accepts either pick from a bundle once the usual one is two pixels from rest.

The areas under the falloff curves are only tested too, and so is which curves `of_curve` accepts.
