test "a span is a whole number and a unit" {
  expect ["7d", "36h", "90m", "0s"].map(parse) == [168h, 36h, 90m, 0s]
  expect parse(each("", "7", "d", "-1d", "1.5d", "7 d", "1w", "99999999d", "9223372036854775808s"))
    is none
}

test "a span is written in its largest units, and never rounded down" {
  expect [0s, 168h, 171h + 20m, 168h + 1us].map(text) == ["0s", "7d", "7d 3h 20m", "7d 1s"]
}
