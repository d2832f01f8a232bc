test "the picture labels the rows in focus, and no distant ones" {
  svg = picture().text()
  expect [1002, 62, 552, 1600].all(row => svg.contains(">Row {row}<"))
  expect not svg.contains(">Row 1300<")
}
