# fisheye
Shows a whole table, filmstrip or icon bar in a fixed length, by enlarging the items around one or more foci and compressing the rest. Items that would fall below a pixel are merged into bundles. It works out the layout along one axis, and you do the drawing.

Add it to a project with `stet add path/to/fisheye my/fisheye`, and then:

```stet
import my/fisheye { Lens, Strip }

fn main() {
  // 100,000 rows of 20 pixels, in 600 pixels. A row can show more at 4 pixels, and again at 12.
  strip = Strip.new(List.filled(100_000, 20), 600, detail_sizes: [4, 12])

  // Draw the focus at its base size, and fade out over five rows on each side.
  lens = Lens { scale: 1.0, radius: 100.0 }

  // Do this each time the pointer moves. When it leaves the strip, draw strip.resting.
  layout = strip.magnify([:pointer(300)], lens)
  for slot in layout.slots {
    if slot.detail == 2 { Console.print("row {slot.first}: {slot.size} pixels from {slot.start}") }
  }
}
```
```text
row 50081: 13 pixels from 260
row 50082: 18 pixels from 273
row 50083: 19 pixels from 291
row 50084: 18 pixels from 310
row 50085: 13 pixels from 328
```

demo/main.stet draws a table and an icon bar. To see them, run `stet build demo/main.stet -o tmp/demo && tmp/demo > tmp/demo.svg`.

## What you give
**`Strip.new(base_sizes, length, detail_sizes)`** takes whole numbers. It fails if there are no items, if a base size or the length is below 1, or if the length or the sizes' total is above 2^53. Make a new strip when the items or the length change.

An *original* position is in the units of the base sizes, from 0 to their total. A *magnified* position is in pixels, from 0 to the length.

**`strip.magnify(foci, lens)`** takes any number of foci, and fails if one is outside the strip. Where lenses overlap, the nearest focus decides.

| Focus | Where it is |
|-|-|
| `:pointer(pixel)` | On the item that `strip.resting` draws at that pixel. `strip.item_under(pixel)` says which. The first pointer's item stays under it. |
| `:item(index)` | At an item's center, as for a selected row. Use it to step through rows that share a pixel. |
| `:position(original)` | At an original position, as for a playhead. |

| Lens field | What it means |
|-|-|
| `scale` | Pixels for each unit of base size at a focus: 1.0 is the base size, and 2.0 is double. At or below the resting scale, which is the length over the sizes' total, it magnifies nothing. |
| `radius` | How far it reaches on each side, in the units of the base sizes. |
| `falloff` | `Falloff.smooth()` (the default), `.linear()`, `.flat()`, or your own, as in `.of_heights([1.0, 1.0, 0.0])` or `.of_curve(d => 1.0 - d * d)`. A curve runs from the focus (0) to the radius (1). One that rises or goes negative is refused. |
| `min_context` | Distant items keep at least this fraction of their resting size, 0.25 by default. If the lens needs more room than that leaves, its radius narrows. |

`scale` and `radius` have to be finite and above 0, and `min_context` from 0 to 1. Making a Lens with any other value panics, so check one that comes from outside with `Positive.of` or `Fraction.of`.

## What you get
A layout's `slots` are in order, and each shows one item or one bundle.

| Slot field | What it means |
|-|-|
| `first`, `count` | Its items. `is_bundle()` says whether there's more than one. |
| `start`, `size` | Its extent, in whole pixels. |
| `detail` | How many of the detail sizes it reaches. It's 0 for a bundle. |
| `base_start`, `base_size` | Its extent in original positions. |

`layout.slot_of(item)` and `layout.slot_at(pixel)` find a slot. `layout.to_magnified(original)` and `layout.to_original(magnified)` map positions, as F64s. All four return none outside the strip.

`Strip.new` visits every item, and `magnify` only searches for each slot's edge. With ten million rows in 2,000 pixels, they took about 0.1 s and 6 ms (test/large.stet).

## What's proved
For every strip, lens and list of foci:
- The slots' sizes add up to exactly the length, with no gap or overlap, and each is at least a pixel.
- Items keep their order, and every item is in exactly one slot.
- The item under the first pointer is one that the resting layout draws there, and it's still there after magnifying. It's alone, unless the whole strip is one pixel.
- Detail levels are as the table above says.
- `slot_of` and `slot_at` find the right slot for every item and pixel.
- `Strip.new` and `magnify` always end, and fail only for the reasons given above. None of the package's functions panics, short of running out of memory.

## What's only tested
How large each item comes out, and which are bundled, is compared with a slow, plain version (tests/model.tests):
- Each slot's edges are within a pixel of their exact places.
- Of any two neighbors in a bundle, one would be below a pixel, and both would be below two.

The falloff curves, the slots' original extents and the two mappings are only tested too.
