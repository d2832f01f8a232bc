// Why a strip at rest only bundles where an item is below a pixel.

part of fisheye

// The centers of `first` and `last` are less than a pixel apart, so those of any neighbors between
// them are too.
proof fn sharing_a_pixel_means_small(
  base_sizes: [Int],
  edges: [Size],
  even: midpoint.Even,
  first: Int,
  last: Int,
) {
  require are_running_totals(edges, base_sizes), layout.are_edges(edges)
  require even.total == base_sizes.sum(), 0 <= first <= last < base_sizes.size, even.length >= 1
  require min(even.between(edges[last], edges[last + 1]) / 2, even.length - 1)
    <= even.between(edges[first], edges[first + 1]) / 2
  claim every item in first + 1..last + 1 {
    (base_sizes[item - 1] + base_sizes[item]) * even.length < 2 * even.total
  }

  low = edges[first] + edges[first + 1]
  high = edges[last] + edges[last + 1]
  prove low <= high < 2 * even.total
  low_halves = even.between(edges[first], edges[first + 1])
  high_halves = even.between(edges[last], edges[last + 1])
  prove low_halves * even.total <= even.length * low
  prove high_halves * even.total <= even.length * high < (high_halves + 1) * even.total
  prove high_halves <= low_halves + 1
  prove every item in first + 1..last + 1 {
    base_sizes[item - 1] + base_sizes[item] <= high - low
  } by {
    prove base_sizes[item] == edges[item + 1] - edges[item]
    prove base_sizes[item - 1] == edges[item] - edges[item - 1]
  }
}
