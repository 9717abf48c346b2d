test "oxygen is read in tenths of a percent, and never rounded" {
  expect parse_oxygen("32.4")?.units == 324
  expect parse_oxygen("32")?.units == 320
  expect parse_oxygen(each("32.45", "0.32", "100.1", "-1", "")) is none
}
