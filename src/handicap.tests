test "each rank between two pupils is a step, up to nine stones" {
  expect step_for_ranks(10, 13) == 3 and step_for_ranks(13, 10) == -3
  expect step_for_ranks(0, 38) == 9 and step_for_ranks(38, 0) == -9
}

test "the first step takes away the komi, and the next ones add stones" {
  expect head_start_for(0).text() == "no stones, komi 6.5"
  expect head_start_for(1).text() == "no stones, komi 0.5"
  expect head_start_for(-2).text() == "2 stones, komi 0.5"
}

test "a stone is worth 13 points of komi" {
  expect is_within(HeadStart { stones: 2, komi_halves: -25 }, :black, 3)
  expect not is_within(HeadStart { stones: 2, komi_halves: -26 }, :black, 3)
}

test "a handicap names the pupil who gets it" {
  expect step_text(0, "Mina", "Jun") == "even"
  expect step_text(1, "Mina", "Jun") == "Mina takes Black"
  expect step_text(-4, "Mina", "Jun") == "Jun takes 4 stones"
}
