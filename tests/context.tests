// What a lens has to leave for distant items. It's worked out from the base sizes alone, since the
// plain version could share a mistake with the package.
import fisheye { Focus, Layout, Lens, Strip, Tracker }
import ./helpers { counts }
import ./scenes { Percent, Place, Setting, foci_at }

const usual = 20

type Taller = Int where usual <= it <= 50
type Shorter = Int where 1 <= it <= usual
type Run = Int where 0 <= it <= 5
type Kept = Int where 25 <= it <= 100

// Follows each of the odd sizes with a run of usual ones.
fn rows(odd: [(Int, Int)]) -> List<Int> {
  odd.flat_map(((size, run)) => [size] + List.filled(run, usual)) + [32]
}

// The least length at which `percent` of a usual row's resting size is a pixel.
fn snug_length(base: [Int], percent: Int) -> Int { (base.sum() * 100).ceil_div(usual * percent) }

// Lenses that leave distant items `percent` of their resting size.
fn lenses(strip: Strip, percent: Int, zoom: Setting, reach: Setting) -> List<Lens> {
  resting_scale = F64(strip.resting.length) / F64(strip.resting.base_total)
  strong = Lens {
    scale: resting_scale * (1.0 + F64(zoom) / 20.0),
    radius: F64(reach),
    min_context: F64(percent) / 100.0,
  }

  if percent < 100 { return [strong] }
  [strong, Lens { scale: resting_scale / F64(zoom), radius: F64(reach) }]
}

// The pointer's item takes a whole pixel from the slots beside it, so those are left out.
fn expect_distant_bundles_are_needed(layout: Layout, base: [Int], percent: Int, pixel: Int) {
  pinned = layout.slots.find_where(slot => slot.has_pixel(pixel)) else panic("it's inside")
  for at, slot in layout.slots {
    if (at - pinned).abs() <= 1 { continue }

    for item in slot.first + 1..slot.first + slot.count {
      expect (base[item - 1] + base[item]) * layout.length * percent < 2 * base.sum() * 100
    }
  }
}

test "one pointer bundles nothing where the lens leaves every item a pixel" (
  odd: List<(Taller, Run)>,
  kept: Kept,
  zoom: Setting,
  reach: Setting,
) {
  base = rows(odd.first_items(8).map(((size, run)) => (Int(size), Int(run))))
  for percent in [kept, 90, 100] {
    strip = Strip.new(base, snug_length(base, percent))
    for lens in lenses(strip, percent, zoom, reach) {
      for pixel in 0..strip.resting.length {
        expect counts(strip.magnify([:pointer(pixel)], lens)).max() == 1
      }
    }
  }
}

test "a held focus bundles nothing where the lens leaves every item a pixel" (
  odd: List<(Taller, Run)>,
  kept: Kept,
  zoom: Setting,
  reach: Setting,
  row: Percent,
) {
  base = rows(odd.first_items(8).map(((size, run)) => (Int(size), Int(run))))
  item = (base.size - 1) * row / 100
  for percent in [kept, 90, 100] {
    strip = Strip.new(base, snug_length(base, percent))
    for lens in lenses(strip, percent, zoom, reach) {
      for pixel in 0..strip.resting.length {
        expect counts(strip.magnify([:held(item, pixel)], lens)).max() == 1
      }
    }
  }
}

test "steps and locked moves bundle nothing where the lens leaves every item a pixel" (
  odd: List<(Taller, Run)>,
  kept: Kept,
  zoom: Setting,
  reach: Setting,
  targets: List<(Percent, Percent)>,
) {
  base = rows(odd.first_items(8).map(((size, run)) => (Int(size), Int(run))))
  for percent in [kept, 90, 100] {
    length = snug_length(base, percent)
    strip = Strip.new(base, length, detail_sizes: [length])
    for lens in lenses(strip, percent, zoom, reach) {
      var tracker = Tracker.new(strip, lens)
      tracker.lock()
      for (along, row) in targets {
        tracker.move_to((length - 1) * along / 100)
        expect counts(tracker.layout).max() == 1
        tracker.step((base.size - 1) * row / 100 - (try tracker.current()))
        expect counts(tracker.layout).max() == 1
      }
    }
  }
}

test "distant items are only bundled where their share of the resting size is below a pixel" (
  odd: List<(Taller, Shorter, Run)>,
  places: List<Place>,
  kept: Kept,
  zoom: Setting,
  reach: Setting,
) {
  base = rows(odd.first_items(6)
    .flat_map(((tall, short, run)) => [(Int(tall), Int(run)), (Int(short), 0)]))
  for percent in [kept, 90, 100] {
    length = snug_length(base, percent)
    strip = Strip.new(base, length)
    others = foci_at(places.first_items(4), base, length)
    for lens in lenses(strip, percent, zoom, reach) {
      for pixel in 0..length {
        layout = strip.magnify([Focus.pointer(pixel)] + others, lens)
        expect_distant_bundles_are_needed(layout, base, percent, pixel)
      }
    }
  }
}
