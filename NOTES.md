# Notes

## Open questions about the spec
- **Does anyone need a length of many billions of pixels?** The spec gives no limit, and we accept up to 2^53. Rule 5 can fail there: a lens that moves items that far may bundle some that are within its rounding of a pixel. We've seen it at a length near 2^50, with items of exactly a pixel. Mending that takes slower arithmetic, or a lower limit on the length.
- **Which item is "under the pointer" when a pixel holds a thousand rows?** We take the middle one of the bundle that's drawn there before magnifying, or if that's two pixels wide, the middle one of that pixel's half. The first pixel picks the first item and the last pixel the last, so that both ends can be reached. That goes by count, so in a bundle of mixed sizes it may not be the item that `to_original` gives for the pixel, and the largest may never be picked. Going by size would agree with the mapping, and pick tiny items less often.
- **What stays in place with several foci?** The spec only says for one. We keep the item under the first pointer in place, whatever other foci there are. So a second pointer's item can move from under it, and a selected row between the pointer and a near end may stay bundled. Giving that row room would move the pointer's item.
- **Can an item of a pixel or more be bundled?** Only when it shares a pixel with a smaller neighbor, or loses part of one to the pointer's item. Sizes such as 1.2, 0.1, 1.2, 0.1 and so on have more items than pixels, so some of the larger ones have to share. Pointing at the first of 0.1, 1.2, 1.2 and 0.5 bundles the two large ones. Keeping them apart would mean pushing the items beyond them along.

## Rules that must always hold
1. The sizes add up to exactly the length that I gave, with no gap or overlap.
2. My items keep their order.
3. Every item is shown alone or belongs to exactly one bundle, and nothing is drawn smaller than a pixel.
4. The item under my pointer is still under it after magnifying.
5. Items are bundled only where one of them would fall below a pixel.
6. The mappings agree with what's drawn, and each undoes the other.
7. An item's detail level is one that its size has room for.

## Other rules that a user would notice
- Items whose centers fall in the same pixel form a bundle, which is drawn one or two pixels wide. A tiny item between two large ones gets a pixel of its own, at their cost.
- Under a lens, a center that's less than 1/131,074 of a pixel short of the next pixel counts as in it, so that rounding doesn't bundle items of exactly a pixel.
- An item of size 0 is refused, since no position could map to it. Leave hidden rows out.
- `scale` holds at the focus itself, so an item that's wide for the radius comes out smaller than its base size times the scale.
- Each side of the first pointer is magnified in its own pixels. So near an end of the strip, the lens is narrower on that side, and a focus there may get little room.
- The first pointer's item always gets a whole pixel, at its neighbors' cost, which can bundle them. So pointing at a bundle splits it, even when the lens magnifies nothing.
- `min_context` holds before rounding to whole pixels. At 1, it leaves the lens no room, so that magnifies nothing.
- `Falloff.of_curve` looks at its function at 257 evenly spaced distances, and joins them with straight lines. It takes a rise, or a dip below 0, of up to a trillionth of the first height for rounding, and levels it. `of_heights` takes its numbers as they are.
- Detail sizes may come in any order, and one that's repeated counts twice.
