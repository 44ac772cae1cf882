import ./ladder { Rules }
import ./samples { book_with_announcement, book_with_lesson, book_with_streak, game_at, jun, mina }

test "a promotion is due, then settled, and unsupported if a win is taken away" {
  expect Academy(book_with_streak()).rank_status(mina) == :promotion_due(11)
  expect Academy(book_with_announcement()).rank_status(mina) == :settled
  expect Academy(book_with_announcement().after(:remove(0))).rank_status(mina) == :unsupported(1)
}

test "a win at the pair's handicap qualifies, though the winner has just been promoted" {
  academy = Academy(book_with_lesson(Rules { wins_to_promote: 2 }))
  expect academy.standings.progress[mina].promotions.map(it => "{it.earned}")
    == ["2027-01-04 14:00"]
  expect academy.ruling_text(2) == "Ladder: even. Counts for streak and promotion."
  expect academy.progress_text(mina) == "1 of 2 toward 18k"
  expect academy.handicap_text(mina, jun) == "Jun takes Black"
}

test "a win qualifies at a handicap that a streak has moved" {
  academy = Academy(book_with_lesson().after(:record(game_at("16:00", jun, mina, :black, 1))))
  expect academy.ruling_text(3) == "Ladder: Jun takes Black. Counts for streak and promotion."
  expect academy.progress_text(jun) == "1 of 8 toward 19k"
}

test "a win beyond both the pair's handicap and their ranks counts for nothing" {
  academy = Academy(book_with_lesson().after(:record(game_at("16:00", jun, mina, :black, 2))))
  expect academy.ruling_text(3)
    == "Ladder: Jun takes Black. Counts for neither streak nor promotion."
  expect academy.progress_text(jun) == "0 of 8 toward 19k"
}

test "a win beyond the pair's handicap qualifies if it's within their ranks" {
  academy = Academy(book_with_lesson().after(:record(game_at("16:00", mina, jun, :black))))
  expect academy.ruling_text(3) == "Ladder: Jun takes Black. Counts for promotion, not streak."
  expect academy.progress_text(mina) == "4 of 8 toward 19k"
}
