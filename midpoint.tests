test "a resting place keeps its fraction of a pixel, however long the strip" {
  sizes = [1, 600, 777_777_777, (1 << 53) / 3, (1 << 53) - 253, 1 << 53]
  (total, length) = (each(sizes), each(sizes))
  for step in 0..=97 {
    position = total * step / 97
    exact = i128(position) * i128(length)
    fraction = F64(Int(exact % i128(total))) / F64(total)
    place = ExactRest.new(total, length).at(position)
    expect (place.distance_to(Int(exact / i128(total))) + fraction).abs() < 1e-14
  }
}
