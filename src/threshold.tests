fn needed(text: Str, weeks: Int) -> Int? { (try Threshold.read(text)).needed_of(weeks) }

test "a share is rounded up to whole weeks" {
  expect needed(each("3/4", "75%", "39"), 52) == 39
  expect needed(each("3/4", "75%"), 53) == 40
  expect needed(each("1/1", "100%"), 53) == 53
  expect needed("2/3", 3) == 2
  expect needed("66.7%", 3) == 3
  expect needed("9223372036854775806/9223372036854775807", 500_000) == 500_000
}

test "a share of nothing, or of more than everything, is refused" {
  expect Threshold.read(each("0", "0%", "0/4", "5/4", "1/0", "101%", "-1/-2", "0.75", "")) is none
}
