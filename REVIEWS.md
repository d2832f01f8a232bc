# Reviews

## 2027-01-08, of commit 566bbbe
One bug was found. Unless an example says otherwise, it uses README.md's table and lens: 100,000 rows of size 20 in 600 pixels, detail sizes 4 and 12, and `Lens { scale: 1.0, radius: 100.0 }`.

### What was tried
All of it was through built callers, which aren't committed.
- 168,000 random tracker events, on tables, icon bars and mixed sizes in 1 to 1,000 pixels, looking for wide bundles, items beyond the scale or below `min_context`, and a current item that shrinks or is smaller than its neighbors.
- 20,000 layouts, half with all sizes tied, with scales up to 1e300 and radii from 1e-300 to 1e300. Repeating the foci or changing the units changed none. Mirroring those with under 1,000 items and ordinary scales moved no edge by more than 4 pixels.
- Selections of 5 rows up to every row, pointers at both ends, the largest steps on a strip of 2^53, times on ten million rows, and the gaps that README.md and NOTES.md name.

Nothing panicked.

### Bug: with a range of rows selected, the current row is unreadable and the rows above it are enlarged instead
**Input.** Select 200 distant rows, as a shift-click would:
```stet
var tracker = Tracker.new(strip, lens)
tracker.move_to(300)
tracker.step(17)  // Row 50100 is current, with 19 pixels.
tracker.replace_others(List.filled_by(200, at => :item(80_000 + at)))
```
`strip.magnify` gives the same layout for `:held(50_100, 300)` followed by those foci.

**The right answer.** Row 50100 is at least as large as the rows beside it, give or take rounding. SPEC.md shares the length by interest, the lens is on that row, and a falloff never rises. Its neighbors have the same base size and aren't selected. Here there's room for it to be readable, too, since the three rows above it get 37 pixels.

**What it did.** Row 50100 is still current and under the pointer, but has 2 pixels and detail 0. The user reads row 50099, and a click lands on 50100.

| Row | 50097 | 50098 | 50099 | 50100 (current) | 50101 |
|-|-|-|-|-|-|
| Pixels before selecting | 7 | 13 | 18 | 19 | 18 |
| Pixels after | 7 | 13 | 17 | **2** | bundled |

- A locked move shrinks the row that it lands on. Go on with `lock()` and `move_to(265)`: row 50097 goes from 7 pixels to 2, while row 50096 grows from 2 to 17.
- So does a step. With that selection, a pointer at 300 gives row 50083 10 pixels, beside a row of 18. After `step(1)`, row 50084 has 2, and the row just left has 17.
- It shows from 30 selected rows (14 pixels beside 18). The row loses a detail level at 40, and has one pixel at 500. Selecting the 100 rows from the current one on gives it 5, beside 18.

README.md does say that a held item has the size that `:item` would give it, and NOTES.md that this is less when the lens has narrowed. But the `:item` layout bundles this row's neighbors, and nothing says that they may be many times its size.

### Gaps, for the owner to decide
These follow the rules as they're written, but could hurt a user.
1. **A distant selection can bundle the rows that are being read.** Move to 300, and select rows 80000 to 80019. Rows 50084 to 50086 go from 18, 13 and 7 pixels into a bundle. With every row selected, a stepped row has one pixel, and nothing is readable. Should the tracker's own lens get its room first?
2. **Selecting can move the tracker's own lens** (NOTES.md's first open question). Select row 80000, move to 300, lock, move to 490, and add row 70000. The rows at 300 are all bundled. Or move to 300, lock, move to 328, and select row 50085, which is there: it jumps from 328 to 318.
3. **Deselecting the current row can cost it its detail.** Select row 50086, move to 300, lock, move to 346, and select nothing. It goes from 20 pixels to 7.
4. **"Select all" makes every later move and step slow.** With a focus on each row, a step took 34 ms on 100,000 rows, 0.5 s on a million and 8 s on ten million. README.md gives the time of one layout, but doesn't say that each such event pays it again.
5. **A selected row can stay bundled, even far from an end.** Select row 20000, move to 10, and step to row 50000. Row 20000 is in a bundle of 667.
6. **With no detail sizes, a locked move leaves a tiny row tiny.** On such a strip, move to 300, lock, and move to 348. The current row has 2 pixels.
7. **A pointer can miss nearly all the large items in bundles.** With sizes of 100 and then nine of 1, repeated 300 times in 300 pixels, only one pixel picks a large item, though those are 92% of the strip. The owner has settled this rule before.

## 2027-01-08, a second review, of commit 4bea544
One more bug was found, and it's a smaller one. The code hasn't changed since the review above, whose bug and gaps still stand. Examples use README.md's table and lens, apart from what they say.

### What was tried
All of it was through a separate project that took the package by `stet add`, and isn't committed.
- Slow pointers: every pixel of tables from 40 to 100,000 rows, locked sweeps in both directions by one to three pixels, and a playhead that runs through wide items.
- About 600,000 layouts and 3 million tracker events, most of them small moves. They had the caller's own falloffs (spikes, plateaus, long tails, and heights of 5e-324 and 1e308), `min_context` at and near 0 and 1, scales just above the resting one, and base sizes up to 10^12.
- On those, checks of bundle widths, items' least and greatest sizes, mappings there and back, and the order of the foci. Doubling the scale or the radius, or halving `min_context`, cost a focus over 2 pixels in 3 of 138,000 tries. The two that were looked at lost about 1% of their size or less.
- Twelve formulas for `of_curve`, and positions that are NaN, infinite, -0.0 or just past the end. Each was accepted or refused as README.md says.

Nothing panicked.

### Bug: a lens that should magnify nothing enlarges the rows behind a locked pointer that moves slowly up
**Input.** 700 rows, which have about a pixel each, and a lens that's turned off by its `min_context`:
```stet
strip = Strip.new(List.filled(700, 20), 600, detail_sizes: [4, 12])
var tracker = Tracker.new(strip, Lens { scale: 1.0, radius: 100.0, min_context: 1.0 })
tracker.move_to(300)
tracker.lock()
for pixel in reverse 100..300 { tracker.move_to(pixel) }
```

**The right answer.** Every slot is about a pixel, at detail 0, and the current row is about 117, which rests at pixel 100. NOTES.md says that `min_context` at 1 "leaves the lens no room, so that magnifies nothing". That's what happens if the locked pointer goes to 100 in one move. Moving slowly down, from 300 to 500, also leaves every slot at a pixel.

**What it did.** Row 150 is current, with one pixel, and the rows just below it are magnified.

| Row | 150 (current) | 151 | 152 | 153 |
|-|-|-|-|-|
| Pixels | 1 | **17** | **10** | **4** |
| Detail | 0 | 2 | 1 | 1 |

- The user can read row 151, and a click lands on 150. `step(1)` to reach row 151 shrinks it to one pixel, and takes it 29 pixels from the pointer.
- A row first gains detail after 20 pixels of travel. It also shows with 620 to 800 rows, and with 2,000 and 5,000. It didn't with 900, 1,000 or 1,500, or in moves of two or three pixels.
- With a lens that's turned off by its scale instead (`scale: 0.04`), nothing is enlarged, but the rows slide in the same way. Row 150 ends at pixel 100, though it rests at 129.

NOTES.md does let a locked move squeeze or stretch the sides where it would have had to give way. But nothing here needs the room, since the resting layout has a row for each of those pixels. Nor does a stretch explain one row that's 17 times the size of its neighbor.

### More gaps, for the owner to decide
These follow the rules as they're written, but could hurt a user.
1. **Pointing at the first or last row can leave it unreadable, beside a full-size row.** With 100 rows and nothing selected, move to 5. Row 0 is current, with 8 pixels, and row 1 has 20. Pixel 594 does the same to row 99. Locking and moving to 4 doesn't help, and stepping away and back gives it 11. NOTES.md says that a focus near an end "may get little room", but there is room here: a pointer at 0 gives row 0 19 pixels.
2. **A locked pointer that moves slowly starts to skip hundreds of rows for each pixel.** Move to 300, lock, and go down a pixel at a time. It visits each row up to 50102, at pixel 524. Then 525 gives row 50385, and 526 gives 50859, and the row just below the current one is always bundled. Going up, that starts at pixel 75. README.md offers the lock as a way to land on an exact row, and doesn't mention this.
3. **A playhead can be drawn running backward.** Take 100 clips of size 200, put a `:position` focus on the playhead, and draw it at `to_magnified` of that position. As it goes forward from 5960 to 6040, it's drawn going back from pixel 216 to 183. With clips of 1,000 it goes back 81 pixels. With rows of 20, which are small for the radius, it's under a pixel.
4. **Selecting can draw other items far beyond the lens's scale** (NOTES.md's second open question). Take sizes of 10, 10 and then four of 1,000, with a radius of 500. Move to 480, step by -3, and select items 4 and 5. Items 0 and 1 go from sharing one pixel to 147 and 146, though the scale gives them 10 at most.
