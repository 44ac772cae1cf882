import ./ladder { Pairing }
import ./samples { book_with, book_with_announcement, book_with_streak, december, game, jun, mina }

test "an earned promotion takes effect when it's announced, and only once" {
  expect book_with_streak().pupils[mina].rank() == 10
  book = book_with_announcement()
  expect book.pupils[mina].rank() == 11
  expect book.after(:announce(each(mina, jun), december(7).date())) fails :not_earned
}

test "a late loss undoes a streak, and the games after it keep their head starts" {
  played_on_new_handicap = game(6, jun, mina, :white, 1)
  book = book_with_streak()
    .after(:record(played_on_new_handicap))
    .after(:record(game(4, mina, jun, :white)))

  expect book.history.slips[4] == played_on_new_handicap
  expect book.standings().rulings[4].due == 0
  expect book.standings().pairing(mina, jun) == Pairing { step: 0, streak: 2 }
}

test "an announced promotion outlasts whatever takes away its wins" {
  book = book_with_announcement().after(
    each(
      Change.remove(0),
      Change.correct(2, game(5, mina, jun, :white)),
      Change.set_rules(Rules {}),
      Change.amend(mina, Profile { name: "Mina", starting_rank: 0 }),
    )
  )

  expect book.standings().progress[mina].rank < 11
  expect book.pupils[mina].rank() == 11
}

test "a promotion that's earned back isn't announced again" {
  book = book_with_announcement().after(:remove(0)).after(:record(game(9, mina, jun, :black)))
  expect book.standings().progress[mina].rank == 11
  expect book.after(:announce(mina, december(9).date())) fails :not_earned
}

test "a teacher can withdraw an announcement" {
  book = book_with_announcement().after(:withdraw(mina))
  expect book.pupils[mina].rank() == 10
  expect book.after(:withdraw(mina)) fails :not_announced
}

test "two pupils can't share a name" {
  profile = Profile { name: "MINA", starting_rank: 0 }
  expect book_with([]).after(:enroll(profile)) fails :name_taken
  expect book_with([]).after(:amend(jun, profile)) fails :name_taken
  expect book_with([]).after(:amend(mina, profile)).name(mina) == "MINA"
}

test "a slip needs enrolled players who weren't in another game" {
  book = book_with_streak()
  expect book.after(:record(game(9, mina, 4, :black))) fails :unknown_pupil
  expect book.after(:correct(0, game(3, mina, jun, :white))) fails :clash(_)
}
