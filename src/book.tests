import ./ladder { Pairing }
import ./samples {
  book_with, book_with_announcement, book_with_streak, december, game, game_at, handicap_at, jun,
  mina, regrade_at,
}

test "an earned promotion takes effect when it's announced, and only once" {
  expect book_with_streak().held_rank(mina) == 10
  book = book_with_announcement()
  expect book.held_rank(mina) == 11
  expect book.after(:announce(each(mina, jun), december(7).date())) fails :not_earned
}

test "a late loss undoes a streak, and the games after it keep their head starts" {
  played_on_new_handicap = game(6, jun, mina, :white, 1)
  book = book_with_streak()
    .after(:record(played_on_new_handicap))
    .after(:record(game(4, mina, jun, :white)))

  expect book.history.slips[4] == played_on_new_handicap
  expect book.standings().rulings[4].due == 0
  expect book.standings().pairing(mina, jun) == Pairing { step: 0, streak: 2 }
}

test "an announced promotion outlasts whatever takes away its wins" {
  book = book_with_announcement().after(
    each(
      Change.remove(0),
      Change.correct(2, game(5, mina, jun, :white)),
      Change.set_rules(Rules {}),
      Change.amend(mina, Profile { name: "Mina", starting_rank: 0 }),
    )
  )

  expect book.standings().progress[mina].rank < 11
  expect book.held_rank(mina) == 11
}

test "a promotion that's earned back isn't announced again" {
  book = book_with_announcement().after(:remove(0)).after(:record(game(9, mina, jun, :black)))
  expect book.standings().progress[mina].rank == 11
  expect book.after(:announce(mina, december(9).date())) fails :not_earned
}

test "a teacher can withdraw an announcement" {
  book = book_with_announcement().after(:withdraw(mina))
  expect book.held_rank(mina) == 10
  expect book.after(:withdraw(mina)) fails :not_announced
}

test "two pupils can't share a name" {
  profile = Profile { name: "MINA", starting_rank: 0 }
  expect book_with([]).after(:enroll(profile)) fails :name_taken
  expect book_with([]).after(:amend(jun, profile)) fails :name_taken
  expect book_with([]).after(:amend(mina, profile)).name(mina) == "MINA"
}

test "a slip needs enrolled players who weren't in another game" {
  book = book_with_streak()
  expect book.after(:record(game(9, mina, 4, :black))) fails :unknown_pupil
  expect book.after(:correct(0, game(3, mina, jun, :white))) fails :clash(_)
}

test "a pupil holds their latest regrade by its time, whatever their starting rank becomes" {
  book = book_with([])
    .after(:decide(regrade_at("16:00", mina, "25k")))
    .after(:decide(regrade_at("15:00", mina, "9d")))
    .after(:amend(mina, Profile { name: "Mina", starting_rank: each(0, 10, 38) }))

  expect book.name_and_rank(mina) == "Mina, 25k" and book.name_and_rank(jun) == "Jun, 20k"
  expect book.after(:remove_decision(1)).name_and_rank(mina) == "Mina, 9d"
}

test "a promotion from before a regrade stays on record, but can't be announced" {
  book = book_with_streak().after(:decide(regrade_at("15:00", mina, each("22k", "20k", "15k"))))
  expect book.standings().progress[mina].promotions.map(it => it.rank) == [11]
  expect book.after(:announce(mina, december(40).date())) fails :not_earned
}

test "announcements go on from a regrade, even one below the starting rank" {
  (regraded, next) = each(("15k", "14k"), ("25k", "24k"))
  book = book_with([])
    .after(:set_rules(Rules { wins_to_promote: 1 }))
    .after(:decide(regrade_at("15:00", mina, regraded)))
    .after(:record(game_at("16:00", jun, mina, :white, 5)))

  expect book.after(:announce(mina, december(40).date())).name_and_rank(mina) == "Mina, {next}"
}

test "a decision needs enrolled pupils, and a correction clashes only with the others" {
  (first, second) = (regrade_at("15:00", mina, "15k"), regrade_at("16:00", mina, "14k"))
  book = book_with([]).after(:decide(first)).after(:decide(second))
  stranger = each(
    regrade_at("15:00", 4, "1k"),
    handicap_at("15:00", 4, jun, 1),
    handicap_at("15:00", jun, 4, 1),
  )
  expect book.after(:decide(stranger)) fails :unknown_pupil
  expect book.after(:correct_decision(1, first)) fails :already_decided(_)
  expect book.after(:correct_decision(0, first)) == book
}
