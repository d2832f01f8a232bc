// What the tests with generated inputs draw from.
import fisheye { Falloff, Focus, Lens, Strip }

pub type Percent = Int where 0 <= it <= 100
pub type Setting = Int where 1 <= it <= 400
pub type Length = Int where 1 <= it <= 300
pub type RoomyLength = Int where 3 <= it <= 302  // Any item can be kept alone in three pixels.

// Tiny and large items are both common, so that they're often neighbors.
pub type BaseSize = tiny | small(Small) | large(Large)
pub type Small = Int where 1 <= it <= 20
pub type Large = Int where 100 <= it <= 2000

// One or more items.
pub data Items { first: BaseSize, rest: List<BaseSize> }

pub fn Items.base_sizes(self) -> List<Int> {
  ([@first] + @rest).map(size => match size {
    :tiny => 1
    :small(n) => Int(n)
    :large(n) => Int(n)
  })
}

// A focus that fits any strip.
pub type Place = pointer(Percent) | held(Percent, Percent) | item(Percent) | position(Percent)

// Returns the item or pixel that's a percentage of the way through `count` of them.
pub fn index_at(percent: Percent, count: Int) -> Int { (count - 1) * percent / 100 }

pub fn foci_at(places: [Place], base: [Int], length: Int) -> List<Focus> {
  total = F64(base.sum())
  places.map(place => match place {
    :pointer(percent) => :pointer(index_at(percent, length))
    :held(item, pixel) => :held(index_at(item, base.size), index_at(pixel, length))
    :item(percent) => :item(index_at(percent, base.size))
    :position(percent) => :position(min(total * F64(percent) / 100.0, total))
  })
}

// A user gives `dome` as a function, and `joined` as a list of heights.
pub type Curve = flat | linear | smooth | dome | joined(Heights)
pub type Heights = List<Percent> where 2 <= it.size <= 6

// Makes any heights a falloff's, by putting them in order and raising the first above 0.
pub fn falling(heights: Heights) -> List<F64> {
  var ordered = heights.sorted().reversed().map(height => F64(height))
  ordered[0] = max(ordered[0], 1.0)
  ordered
}

fn Curve.falloff(self) -> Falloff {
  match self {
    :flat => Falloff.flat()
    :linear => Falloff.linear()
    :smooth => Falloff.smooth()
    :dome => Falloff.of_curve(d => 3.0 - 2.0 * d * d)
    :joined(heights) => Falloff.of_heights(falling(heights))
  }
}

// The settings of a lens that fits any strip.
pub data Dials { zoom: Setting, reach: Setting, context: Percent }

// A strip and a lens, as plain numbers.
pub data Scene {
  base: List<Int>,
  length: Int,
  curve: Curve,
  scale: F64,
  radius: F64,
  min_context: F64 = 0.25,
}

// The scale is relative to the strip, so that most have a visible effect. So is the radius if
// `whole_reach` is given, which is the reach that spans the strip. Otherwise it's just the reach.
pub fn Scene.new(
  base: [Int],
  length: Int,
  dials: Dials,
  curve: Curve = :smooth,
  whole_reach: Int? = none,
) -> Scene {
  (total, reach) = (F64(base.sum()), F64(dials.reach))
  Scene {
    base,
    length,
    curve,
    scale: F64(dials.zoom) / 10.0 * F64(length) / total,
    radius: if whole_reach is some(whole) { reach / F64(whole) * total } else { reach },
    min_context: F64(dials.context) / 100.0,
  }
}

pub fn Scene.strip(self, detail_sizes: [Int] = []) -> Strip {
  Strip.new(@base, @length, detail_sizes)
}

pub fn Scene.lens(self) -> Lens {
  Lens { scale: @scale, radius: @radius, falloff: @curve.falloff(), min_context: @min_context }
}

pub fn Scene.foci(self, places: [Place]) -> List<Focus> { foci_at(places, @base, @length) }
