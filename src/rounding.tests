fn shown(moment: Int, weight: Int) -> Text {
  balance_point(Load { piece: 0, weight, moment, left: 0, right: 1 })
}

test "a balance point is rounded to the nearest hundredth" {
  expect shown(12, 2) == "6.00" and shown(121, 20) == "6.05"
  expect shown(20, 3) == "6.67" and shown(19, 3) == "6.33" and shown(53, 8) == "6.63"
  expect shown(1999, 200) == "10.00" and shown(1, 20) == "0.05" and shown(-1, 2) == "-0.50"
}
