import ./samples { decisions_of, game_at, handicap_at, history_of, jun, mina, regrade_at }

test "within a minute, regrades come first, then set handicaps, then games" {
  games = ["14:59", "15:00"].map(clock => game_at(clock, mina, jun, :black))
  (regrade, handicap) = (regrade_at("15:00", jun, "15k"), handicap_at("15:00", mina, jun, 2))
  (first, last) = (regrade_at("09:00", mina, "1d"), regrade_at("15:01", mina, "2d"))
  expect timeline_of(history_of(games), decisions_of([last, handicap, regrade, first])) == [
    :decision(first),
    :game(games[0]),
    :decision(regrade),
    :decision(handicap),
    :game(games[1]),
    :decision(last),
  ]
}

test "a timeline needs neither games nor decisions" {
  (game, regrade) = (game_at("15:00", mina, jun, :black), regrade_at("15:00", jun, "15k"))
  expect timeline_of(History.new(), Decisions.new()).is_empty()
  expect timeline_of(history_of([game]), Decisions.new()) == [:game(game)]
  expect timeline_of(History.new(), decisions_of([regrade])) == [:decision(regrade)]
}
