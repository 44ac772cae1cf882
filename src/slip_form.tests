import ./form { Field }
import ./pupil { Profile }
import ./samples { book_with, december, game, jun, mina, minho, seoyeon }

// White wins by half a point.
const filled = SlipForm {
  date: "2026-12-02",
  clock: "16:00",
  black: "Mina",
  white: "Jun",
  stones: "0",
  komi: "6.5",
  black_territory: "45",
  black_captures: "5",
  white_territory: "41",
  white_captures: "3",
  winner: :white,
  margin: "0.5",
}

fn checked(form: SlipForm) -> Slip { form.read_slip(book_with([]), december(2)) }

test "a slip that adds up is accepted, with or without its margin" {
  slip = checked(SlipForm { ..filled, margin: each("0.5", " ") })
  expect (slip.played, slip.black, slip.white) == (december(2), mina, jun)
  expect slip.notation() == "W+0.5"
}

test "a slip that forgot the komi is told the right result" {
  expect checked(SlipForm { ..filled, winner: :black }) fails Problem {
    field: :winner,
    message: "The slip says Black, but the result is W+0.5.",
  }
}

test "a resignation decides the game, whatever was counted" {
  expect checked(SlipForm { ..filled, ending: :white_resigned, winner: :black }).notation() == "B+R"
}

test "each mistake is blamed on its own field" {
  (form, field) = each(
    (SlipForm { ..filled, date: "2026-11-31" }, Field.date),
    (SlipForm { ..filled, date: "2026-12-03" }, Field.date),
    (SlipForm { ..filled, clock: "16:01" }, Field.clock),
    (SlipForm { ..filled, black: "" }, Field.black),
    (SlipForm { ..filled, white: "Nobody" }, Field.white),
    (SlipForm { ..filled, white: "mina" }, Field.white),
    (SlipForm { ..filled, stones: "1" }, Field.stones),
    (SlipForm { ..filled, komi: "6.25" }, Field.komi),
    (SlipForm { ..filled, black_captures: "-1" }, Field.black_captures),
    (SlipForm { ..filled, white_territory: "317" }, Field.white_territory),
    (SlipForm { ..filled, winner: none }, Field.winner),
    (SlipForm { ..filled, winner: :draw }, Field.winner),
    (SlipForm { ..filled, ending: :white_resigned }, Field.winner),
    (SlipForm { ..filled, margin: "1" }, Field.margin),
  )

  _ = checked(form) catch Problem(problem) {
    expect problem.field == field
    return
  }

  panic("the slip was accepted")
}

test "the start of a name is enough unless two pupils share it" {
  book = book_with([])
  expect read_player(:black, "서", book) == seoyeon and read_player(:black, "minh", book) == minho
  expect read_player(:black, "min", book) fails Problem { message: "Mina or Minho?", .. }
}

test "a pupil who has left needs their whole name, even if it begins another" {
  book = book_with([])
    .after(:amend(mina, Profile { name: "Min", starting_rank: 10, is_attending: false }))
    .after(:record(game(1, mina, jun, :black)))

  expect read_player(:black, "mi", book) == minho and read_player(:black, " MIN ", book) == mina
  expect SlipForm.to_correct(book, 0).read_players(book) == (mina, jun)
}

test "opening a slip to correct it changes nothing" (head_start: HeadStart, ending: Ending) {
  slip = Slip { played: december(1), black: seoyeon, white: mina, head_start, ending }
  book = book_with([slip])
  expect SlipForm.to_correct(book, 0).to_change(book, december(2)) == :correct(0, slip)
}
