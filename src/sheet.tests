import ./samples { seesaw }

test "the sheet shows every weight and position, and a letter for each choice" {
  svg = draw(seesaw(8, 9, 3), "1 (easy)")
  for label in ["5 kg", "2 kg", "8 kg", "9 kg", "3 kg", "at 2", "at 7", "at 10"] {
    expect svg.count(">{label}<") == 1
  }

  expect svg.count(">at 6<") == 2
  expect svg.count(`class="choice"`) == 3
  expect svg.count(`class="ruler"`) == 13
}
