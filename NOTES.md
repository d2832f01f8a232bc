# Notes

## Rules that must always hold
1. In every layout, including a tracker's after any events, the sizes add up to exactly the length that I gave, with no gap or overlap. My items keep their order, each is shown alone or in exactly one bundle, and nothing is drawn smaller than a pixel.
2. The item under my pointer is still under it after magnifying, and so is the item that I move onto while a tracker is locked.
3. Items are bundled only where one of them would fall below a pixel, to the precision that README.md gives.
4. The mappings agree with what's drawn, and each undoes the other, to that same precision.
5. An item's detail level is one that its size has room for.
6. From any pixel, steps of one reach every item in order, and with three or more pixels the current item is always drawn alone.
7. Replacing a tracker's other foci never changes the current item, the pointer's pixel or the lock, and a list that it refuses changes nothing at all.
8. Beyond two pixels of rounding, other foci never make the kept item smaller, and being near an end never makes a pointer's item smaller than an ordinary focus there would. The kept item is that of the first pointer or held focus.
9. A lens that magnifies nothing enlarges nothing, beyond that rounding, after any events.

## Other rules that a user would notice
### Bundles
- Items whose centers fall in the same pixel form a bundle, so a tiny item between two large ones gets a pixel of its own, at their cost. Under a lens, a center that's less than 1/131,074 of a pixel short of the next pixel counts as in it, so that rounding doesn't bundle items of exactly a pixel.
- The kept item takes a whole pixel from its neighbors, even under a lens that magnifies nothing. An item of a pixel or more is bundled only when it loses part of one in that way, or shares one with a smaller neighbor.

### Sizes
- `scale` holds at the focus itself. So an item that's wide for the radius, or for a lens that has narrowed, is smaller than its base size times the scale.
- `min_context` holds before rounding to whole pixels. Other foci lower the context's scale as far as that, so the kept item's neighbors may shrink even where its lens isn't narrowed.
- A side starts at the kept item's edge, so that item's own pixels don't count toward its lens's half of the spare room.
- Where a pointer's item has to grow, each side gives the same fraction of what it can still spare. The point under the pointer then moves within the item.

### Held foci
- A held item's pixel is as far through it as that pixel is along the strip. Where a side can't allow that, the item slides over the pixel before the pixel gives way, and isn't stretched to reach it.
- If the first held focus has no room, no later one stays put. That can only matter in two pixels.
- A later held focus is at its item's center, even if a pointer at its pixel would pick that item. A later pointer is at the point in its item that it points to.

### Trackers
- Where a locked move would have had to give way, the sides are squeezed or stretched instead, even beyond the lens's scale. The same goes for an item that new foci cause to be held. The first or last item then reaches from its end of the strip to the pointer, however large that makes it.
- Under a lens that magnifies nothing, no side is squeezed, and the items in a locked move's way are pushed into the next pixel. The move picks another item of a bundle than a pointer would only where the usual pick would push an item more than three pixels from where it rests.
- A tracker that's locked before its first move picks from the layout of the other foci. It has no lens of its own until an event has to place one, and counts until then as having its lens on another item. So if a new list would lower the current item's detail level, that item is held.

### Inputs
- Detail sizes may come in any order, and one that's repeated counts twice.
- `Falloff.of_curve` looks at its function at 257 evenly spaced distances, and joins them with straight lines. It takes a rise, or a dip below 0, of up to a trillionth of the first height for rounding, and levels it.
