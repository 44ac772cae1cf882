import ./samples { game, history_of, jun, mina, minho, seoyeon }

test "a late slip goes where its game was played" {
  late = game(2, jun, mina, :black)
  history = history_of([game(1, mina, jun, :black), game(3, mina, jun, :black), late])
  expect history.find(late) == 1
  expect history.find(game(2, jun, mina, :white)) is none
}

test "games that start together have one order, whichever slip comes first" {
  (one, other) = (game(1, seoyeon, mina, :black), game(1, jun, minho, :white))
  expect history_of([one, other]).slips == history_of([other, one]).slips
}

test "a pupil can't be in two games at once, so a slip can't be entered twice" {
  recorded = game(1, jun, seoyeon, :black)
  var history = history_of([recorded])
  clashing = each(recorded, game(1, mina, jun, :black), game(1, minho, seoyeon, :black))
  expect history.add(clashing) fails Clash { .. }
  expect history.slips == [recorded]
}
