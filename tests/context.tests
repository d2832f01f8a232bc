// What a lens has to leave for distant items. It's worked out from the base sizes alone, since the
// plain version could share a mistake with the package.
import fisheye { Focus, Layout, Lens, Strip, Tracker }
import ./helpers { counts }
import ./scenes { Percent, Place, Setting, foci_at, index_at }

const usual = 20

type Taller = Int where usual <= it <= 50
type Shorter = Int where 1 <= it <= usual
type Run = Int where 0 <= it <= 5
type ContextPercent = Int where 25 <= it <= 100

// Follows each of the odd sizes with a run of usual ones.
fn rows(odd: [(Int, Int)]) -> List<Int> {
  odd.flat_map(((size, run)) => [size] + List.filled(run, usual)) + [32]
}

fn tall_rows(odd: [(Taller, Run)]) -> List<Int> {
  rows(odd.first_items(8).map(((size, run)) => (Int(size), Int(run))))
}

data SnugDials { context: ContextPercent, zoom: Setting, reach: Setting }

// A lens that leaves distant items `percent` of their resting size, and the least length at which
// that's a pixel for a usual row.
data Snug { percent: Int, length: Int, lens: Lens }

fn snug_cases(base: [Int], dials: SnugDials) -> List<Snug> {
  (zoom, radius) = (F64(dials.zoom), F64(dials.reach))
  var cases = List<Snug>()
  for percent in [dials.context, 90, 100] {
    length = (base.sum() * 100).ceil_div(usual * percent)
    resting_scale = F64(length) / F64(base.sum())
    (scale, min_context) = (resting_scale * (1.0 + zoom / 20.0), F64(percent) / 100.0)
    cases.push(Snug { percent, length, lens: Lens { scale, radius, min_context } })

    // A weak lens leaves them all of their size too.
    if percent == 100 {
      cases.push(Snug { percent, length, lens: Lens { scale: resting_scale / zoom, radius } })
    }
  }

  cases
}

fn expect_no_bundles_at_any_pixel(base: [Int], dials: SnugDials, focus_at: fn(Int) -> Focus) {
  for Snug { length, lens, .. } in snug_cases(base, dials) {
    strip = Strip.new(base, length)
    for pixel in 0..length {
      expect counts(strip.magnify([focus_at(pixel)], lens)).max() == 1
    }
  }
}

// The pointer's item takes a whole pixel from the slots beside it, so those are left out.
fn expect_distant_bundles_are_needed(layout: Layout, base: [Int], percent: Int, pixel: Int) {
  kept = layout.slots.find_where(slot => slot.has_pixel(pixel)) else panic("it's inside")
  for at, slot in layout.slots {
    if (at - kept).abs() <= 1 { continue }

    for item in slot.first + 1..slot.first + slot.count {
      expect (base[item - 1] + base[item]) * layout.length * percent < 2 * base.sum() * 100
    }
  }
}

test "one pointer bundles nothing where the lens leaves every item a pixel" (
  odd: List<(Taller, Run)>,
  dials: SnugDials,
) {
  expect_no_bundles_at_any_pixel(tall_rows(odd), dials, pixel => :pointer(pixel))
}

test "a held focus bundles nothing where the lens leaves every item a pixel" (
  odd: List<(Taller, Run)>,
  dials: SnugDials,
  row: Percent,
) {
  base = tall_rows(odd)
  expect_no_bundles_at_any_pixel(base, dials, pixel => :held(index_at(row, base.size), pixel))
}

test "steps and locked moves bundle nothing where the lens leaves every item a pixel" (
  odd: List<(Taller, Run)>,
  dials: SnugDials,
  targets: List<(Percent, Percent)>,
) {
  base = tall_rows(odd)
  for Snug { length, lens, .. } in snug_cases(base, dials) {
    var tracker = Tracker.new(Strip.new(base, length, detail_sizes: [length]), lens)
    tracker.lock()
    for (along, row) in targets {
      tracker.move_to(index_at(along, length))
      expect counts(tracker.layout).max() == 1
      tracker.step(index_at(row, base.size) - (try tracker.current()))
      expect counts(tracker.layout).max() == 1
    }
  }
}

test "distant items are only bundled where their share of the resting size is below a pixel" (
  odd: List<(Taller, Shorter, Run)>,
  places: List<Place>,
  dials: SnugDials,
) {
  base = rows(odd.first_items(6)
    .flat_map(((tall, short, run)) => [(Int(tall), Int(run)), (Int(short), 0)]))
  for Snug { percent, length, lens } in snug_cases(base, dials) {
    strip = Strip.new(base, length)
    others = foci_at(places.first_items(4), base, length)
    for pixel in 0..length {
      layout = strip.magnify([Focus.pointer(pixel)] + others, lens)
      expect_distant_bundles_are_needed(layout, base, percent, pixel)
    }
  }
}
