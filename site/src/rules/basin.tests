test "a basin covers its landings and a margin, and nothing else" {
  basin = Basin.around([10_000, 12_000, 9_500])
  expect basin == Basin { start: 8_600, width: 4_300 }
  expect basin.holds(8_600) and basin.holds(12_900)
  expect not basin.holds(8_599) and not basin.holds(12_901)
}

test "a basin can lie across the seam" {
  basin = Basin.around([500, 359_000])
  expect basin == Basin { start: 358_100, width: 3_300 }
  expect basin.holds(0) and not basin.holds(180_000)
  expect basin.middle() == 359_750
}
