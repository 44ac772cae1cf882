// Black has 50 points and White has 44, before komi.
const close_game = Ending.counted(Count {
  black: Tally { territory: 45, captures: 5 },
  white: Tally { territory: 41, captures: 3 },
})

test "half a point of komi decides a close game" {
  expect close_game.notation(11) == "B+0.5"
  expect close_game.notation(12) == "Draw"
  expect close_game.notation(13) == "W+0.5"
}

test "a negative komi goes to Black" { expect close_game.notation(-8) == "B+10" }

test "whoever resigns loses" {
  expect Ending.resigned(:black).notation(13) == "W+R"
  expect Ending.resigned(:white).notation(13) == "B+R"
}

test "points read back as they're written" (komi: Komi) {
  expect parse_points(points_text(komi)) == komi
}

test "points are read exactly, or not at all" {
  expect parse_points("6.5") == 13 and parse_points("-0.5") == -1 and parse_points("7.0") == 14
  expect parse_points(each("", "-", "6.", "6.25", "6.51", "--1", "9223372036854775807")) is none
}

expect HeadStart { stones: 0, komi_halves: 13 }.text() == "no stones, komi 6.5"
expect HeadStart { stones: 4, komi_halves: 1 }.text() == "4 stones, komi 0.5"
