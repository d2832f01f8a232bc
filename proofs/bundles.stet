// Why a strip at rest only bundles where an item is below a pixel.

part of fisheye

// The centers of `first` and `last` are less than a pixel apart, so those of any neighbors between
// them are too.
proof fn sharing_a_pixel_means_small(
  base_sizes: [Int],
  edges: [Size],
  rest: midpoint.ExactRest,
  first: Int,
  last: Int,
) {
  require are_running_totals(edges, base_sizes), layout.are_edges(edges)
  require rest.total == base_sizes.sum(), 0 <= first <= last < base_sizes.size, rest.length >= 1
  require min(rest.between(edges[last], edges[last + 1]) / 2, rest.length - 1)
    <= rest.between(edges[first], edges[first + 1]) / 2
  claim every item in first + 1..last + 1 {
    (base_sizes[item - 1] + base_sizes[item]) * rest.length < 2 * rest.total
  }

  low = edges[first] + edges[first + 1]
  high = edges[last] + edges[last + 1]
  prove low <= high < 2 * rest.total
  low_halves = rest.between(edges[first], edges[first + 1])
  high_halves = rest.between(edges[last], edges[last + 1])
  prove low_halves * rest.total <= rest.length * low
  prove high_halves * rest.total <= rest.length * high < (high_halves + 1) * rest.total
  prove high_halves <= low_halves + 1
  prove every item in first + 1..last + 1 {
    base_sizes[item - 1] + base_sizes[item] <= high - low
  } by {
    prove base_sizes[item] == edges[item + 1] - edges[item]
    prove base_sizes[item - 1] == edges[item] - edges[item - 1]
  }
}
