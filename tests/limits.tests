// The rules on strips so long that an F64 can barely tell one position from the next.
import fisheye { Focus, Lens, Strip, max_extent }
import ./helpers { counts, sizes }

test "items that fit exactly keep their base sizes, at the far end of the longest strips" {
  base = [each(1 << 52, max_extent - 101, max_extent - 100)] + List.filled(100, 1)
  expect sizes(Strip.new(base, base.sum()).resting) == base
}

test "items of exactly a pixel aren't bundled on a long strip, with their centers on pixel edges" {
  base = [each(777_777_777, max_extent - 2003)] + List.filled(1000, 2) + [3]
  strip = Strip.new(base, base.sum() / 2)
  expect counts(strip.resting).max() == 1

  foci: List<Focus> = each([], [:item(500)])
  expect strip.magnify(foci, Lens { scale: 0.5, radius: 10.0 }).slots == strip.resting.slots
}
