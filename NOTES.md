# Notes

## Rules that must always hold
1. In every layout, including a tracker's after any events, the sizes add up to exactly the length that I gave, with no gap or overlap. My items keep their order, each is shown alone or in exactly one bundle, and nothing is drawn smaller than a pixel.
2. The item under my pointer is still under it after magnifying, and so is the item that I move onto while a tracker is locked.
3. Items are bundled only where one of them would fall below a pixel, to the precision that README.md gives.
4. The mappings agree with what's drawn, and each undoes the other, to that same precision.
5. An item's detail level is one that its size has room for.
6. From any pixel, steps of one reach every item in order, and with three or more pixels the current item is always drawn alone.
7. Replacing a tracker's other foci never changes the current item, the pointer's pixel or the lock, and a list that it refuses changes nothing at all.
8. Beyond two pixels of rounding, other foci never make the kept item smaller, and being near an end never makes a pointer's item smaller than an ordinary focus there would. The kept item is that of the first pointer or held focus.
9. A lens that magnifies nothing enlarges nothing, beyond that rounding, after any events.

## Other rules that a user would notice
- Items whose centers fall in the same pixel form a bundle, which is drawn one or two pixels wide. A tiny item between two large ones gets a pixel of its own, at their cost.
- Under a lens, a center that's less than 1/131,074 of a pixel short of the next pixel counts as in it, so that rounding doesn't bundle items of exactly a pixel.
- An item of size 0 is refused, since no position could map to it. Leave hidden rows out.
- `scale` holds at the focus itself, so an item that's wide for the radius comes out smaller than its base size times the scale.
- In a bundle, a pointer picks by count. So among mixed sizes its item may not be the one that `to_original` gives for the pixel, and the largest may never be picked.
- Only the first pointer or held focus stays put. So a second one's item can move from under it, and a selected row between the first and a near end may stay bundled.
- If the first held focus has no room, no later one stays put. That can only matter in two pixels.
- A later held focus is at its item's center, even if a pointer at its pixel would pick that item. A later pointer stays where in its item it points.
- Each side of the kept item is magnified in its own pixels. So near an end of the strip, the lens is narrower on that side, and a focus there may get little room.
- Where a pointer's item has to grow, each side gives the same fraction of what it can still spare. The point under the pointer then moves within the item. Near an end, sizes can jump as the pointer crosses to the next item: the first of twelve 48-pixel icons, at scale 2, has 89 pixels with the pointer at 47, and 48 with it at 48.
- A side starts at the kept item's edge, so that item's own pixels don't count toward its lens's half of the spare room.
- Other foci lower the scale of the context, as far as `min_context`. So the kept item's neighbors may shrink even where its lens isn't narrowed.
- The item that stays put always gets a whole pixel, at its neighbors' cost. So pointing at a bundle splits it, even when the lens magnifies nothing.
- An item of a pixel or more is bundled only when it shares a pixel with a smaller neighbor, or loses part of one to the item that stays put. Pointing at the first of 0.1, 1.2, 1.2 and 0.5 pixels bundles the two large ones.
- A held item has the size that an ordinary focus gives it, so it's less than its base size times the scale if it's wide for the radius, or the lens has to narrow even without the other foci. It isn't stretched to let its pixel give way less.
- A held item's pixel is as far through it as that pixel is along the strip. Where a side can't allow that, the item slides over the pixel before the pixel gives way.
- Where a locked move would have had to give way, the sides are squeezed or stretched instead. The first or last item then has to reach from its end of the strip to the pointer, even if that's larger than the lens would make it. Under a lens that magnifies nothing, no side is squeezed, and the items in the way are pushed into the next pixel.
- A strip's highest detail level is its number of detail sizes. So if it has none, a locked move onto any item that's alone leaves the layout as it is.
- A lens that new foci bring to the current item stays there through later lists. If they'd only shrink that item within its detail level, the lens doesn't come.
- New foci never make a stepped item give way if it's alone under the pointer, even where that stretches one side beyond the lens's scale. One that has already given way goes on doing so.
- A tracker that's locked before its first move picks from the layout of the other foci. It has no lens of its own until an event has to place one, and counts until then as having its lens on another item. So if a new list would lower the current item's detail level, that item is held.
- Under a lens that magnifies nothing, a locked move picks another item of a bundle than a pointer would, but only where the usual pick would push an item more than three pixels from where it rests.
- `min_context` holds before rounding to whole pixels. At 1, it leaves the lens no room, so that magnifies nothing.
- `Falloff.of_curve` looks at its function at 257 evenly spaced distances, and joins them with straight lines. It takes a rise, or a dip below 0, of up to a trillionth of the first height for rounding, and levels it. `of_heights` takes its numbers as they are.
- Detail sizes may come in any order, and one that's repeated counts twice.
