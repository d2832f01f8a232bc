test "the picture labels the rows in focus, and no distant ones" {
  svg = picture().text()
  expect [1002, 62, 552, 1600].all(row => svg.contains(">Row {row}<"))
  expect not svg.contains(">Row 1300<")
}

test "the picture follows a tracker to rows that no pointer picks" {
  svg = picture().text()
  expect [1002, 1004, 1433, 1436].all(row => {
    svg.contains(": row {row}<") and svg.contains(">Row {row}<")
  })
}
