test "the headline says which way the gap goes" {
  expect headline(300, 100)
    == "The platforms claim 3.00, which is 2.00 more than the 1.00 really sold.\n"
  expect headline(100, 300)
    == "The platforms claim 1.00, which is 2.00 less than the 3.00 really sold.\n"
  expect headline(0, 0) == "The platforms claim 0.00, which is exactly the 0.00 really sold.\n"
}
