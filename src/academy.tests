import ./samples {
  bo, book_with_announcement, book_with_lesson, book_with_streak, class_of, class_of_three, game_at,
  hana, handicap_at, jun, mina, regrade_at,
}

test "a promotion is due, then settled, and unsupported if a win is taken away" {
  expect Academy(book_with_streak()).rank_status(mina) == :promotion_due(11)
  expect Academy(book_with_announcement()).rank_status(mina) == :settled
  expect Academy(book_with_announcement().after(:remove(0))).rank_status(mina) == :unsupported(1)
}

test "a win at the pair's handicap qualifies, though the winner has just been promoted" {
  academy = Academy(book_with_lesson(2))
  expect academy.standings.progress[mina].promotions.map(it => "{it.earned}")
    == ["2027-01-04 14:00"]
  expect academy.ruling_text(2) == "Ladder: even. Counts for streak and promotion."
  expect academy.progress_text(mina) == "1 of 2 toward 18k"
  expect academy.handicap_text(mina, jun) == "Jun takes Black"
}

test "a win qualifies at a handicap that a streak has moved" {
  academy = Academy(book_with_lesson().after(:record(game_at("16:00", jun, mina, :black, 1))))
  expect academy.ruling_text(3) == "Ladder: Jun takes Black. Counts for streak and promotion."
  expect academy.progress_text(jun) == "1 of 8 toward 19k"
}

test "a win beyond both the pair's handicap and their ranks counts for nothing" {
  academy = Academy(book_with_lesson().after(:record(game_at("16:00", jun, mina, :black, 2))))
  expect academy.ruling_text(3)
    == "Ladder: Jun takes Black. Counts for neither streak nor promotion."
  expect academy.progress_text(jun) == "0 of 8 toward 19k"
}

test "a win beyond the pair's handicap qualifies if it's within their ranks" {
  academy = Academy(book_with_lesson().after(:record(game_at("16:00", mina, jun, :black))))
  expect academy.ruling_text(3) == "Ladder: Jun takes Black. Counts for promotion, not streak."
  expect academy.progress_text(mina) == "4 of 8 toward 19k"
}

test "ten ranks apart, both pupils' wins count for the streak, but only the weaker's qualify" {
  games = [game_at("13:00", bo, mina, :white, 9), game_at("14:00", bo, mina, :black, 9)]
  academy = Academy(class_of([("Mina", "1d"), ("Bo", "10k")], games))
  expect academy.ruling_text(0) == "Ladder: Bo takes 9 stones. Counts for streak, not promotion."
  expect academy.ruling_text(1) == "Ladder: Bo takes 9 stones. Counts for streak and promotion."
  expect academy.progress_text(mina) == "0 of 8 toward 2d"
  expect academy.progress_text(bo) == "1 of 8 toward 9k"
}

test "a promotion can put an opponent ten ranks below, whether or not it's announced" {
  first = game_at("13:00", bo, mina, :white, 9)
  var book = class_of([("Mina", "1d"), ("Bo", "9k")], [first], 1)
  expect Academy(book).rank_status(mina) == :promotion_due(31)
  if each(false, true) { book = book.after(:announce(mina, first.played.date())) }

  academy = Academy(book.after(:record(game_at("14:00", bo, mina, :white, 9))))
  expect academy.ruling_text(1) == "Ladder: Bo takes 9 stones. Counts for streak, not promotion."
  expect academy.progress_text(mina) == "0 of 1 toward 3d"
  expect academy.streak_text(mina, bo) == "Mina 2 of 3"
}

test "a game in a regrade's minute is judged after it, and a late slip doesn't undo it" {
  var book = class_of_three(["13:00", "14:00"])
    .after(:decide(regrade_at("15:00", mina, "15k")))
    .after(:record(game_at("15:00", jun, mina, :black, 5)))

  if each(false, true) {
    book = book.after(:record(game_at("12:00", mina, jun, :black)))
  }

  academy = Academy(book)
  expect academy.ruling_text(book.history.slips.size - 1)
    == "Ladder: Jun takes 5 stones. Counts for streak and promotion."
  expect book.name_and_rank(mina) == "Mina, 15k"
  expect academy.progress_text(mina) == "0 of 8 toward 14k"
  expect academy.progress_text(jun) == "1 of 8 toward 19k"
  expect academy.handicap_text(mina, jun) == "Jun takes 5 stones"
  expect academy.streak_text(mina, jun) == "Jun 1 of 3"
}

test "a promotion doesn't move a set handicap, and streaks and wins work from it" {
  var book = class_of_three([], 2).after(:decide(handicap_at("13:00", jun, mina, 3)))
  expect Academy(book).streak_text(mina, jun) == "no streak"

  for clock in ["13:10", "13:20"] {
    book = book.after(:record(game_at(clock, mina, hana, :black)))
  }

  expect Academy(book).rank_status(mina) == :promotion_due(11)
  expect Academy(book).handicap_text(mina, jun) == "Jun takes 3 stones"

  for clock in ["14:00", "15:00", "16:00"] {
    book = book.after(:record(game_at(clock, jun, mina, :black, 3)))
  }

  academy = Academy(book)
  expect academy.standings.progress[jun].promotions.map(it => "{rank_text(it.rank)} {it.earned}")
    == ["19k 2027-01-04 15:00"]
  expect academy.progress_text(jun) == "1 of 2 toward 18k"
  expect academy.handicap_text(mina, jun) == "Jun takes 2 stones"
}
