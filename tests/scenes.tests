// What the tests with generated inputs draw from.
import fisheye { Falloff, Focus }

pub type Percent = Int where 0 <= it <= 100
pub type Setting = Int where 1 <= it <= 400
pub type Length = Int where 1 <= it <= 300

// Tiny and large items are both common, so that they're often neighbors.
pub type BaseSize = tiny | small(Small) | large(Large)
pub type Small = Int where 1 <= it <= 20
pub type Large = Int where 100 <= it <= 2000

// One or more items.
pub data Items { first: BaseSize, rest: List<BaseSize> }

pub fn Items.base_sizes(self) -> List<Int> {
  ([@first] + @rest).map(size => match size {
    :tiny => 1
    :small(n) => Int(n)
    :large(n) => Int(n)
  })
}

// A focus that fits any strip.
pub type Place = pointer(Percent) | held(Percent, Percent) | item(Percent) | position(Percent)

pub fn focus_at(place: Place, base: [Int], length: Int) -> Focus {
  match place {
    :pointer(percent) => :pointer((length - 1) * percent / 100)
    :held(item, pixel) => :held((base.size - 1) * item / 100, (length - 1) * pixel / 100)
    :item(percent) => :item((base.size - 1) * percent / 100)
    :position(percent) => :position(min(F64(base.sum()) * F64(percent) / 100.0, F64(base.sum())))
  }
}

// A user gives `dome` as a function, and `joined` as a list of heights.
pub type Curve = flat | linear | smooth | dome | joined(Heights)
pub type Heights = List<Percent> where 2 <= it.size <= 6

// Makes any heights a falloff's, by putting them in order and raising the first above 0.
pub fn falling(heights: Heights) -> List<F64> {
  var ordered = heights.sorted().reversed().map(height => F64(height))
  ordered[0] = max(ordered[0], 1.0)
  ordered
}

pub fn Curve.falloff(self) -> Falloff {
  match self {
    :flat => Falloff.flat()
    :linear => Falloff.linear()
    :smooth => Falloff.smooth()
    :dome => Falloff.of_curve(d => 3.0 - 2.0 * d * d)
    :joined(heights) => Falloff.of_heights(falling(heights))
  }
}
