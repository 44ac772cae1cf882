import ./edits { Classmate, Day, Edit, book_after, chosen_slip, class_size }
import ./samples {
  class_of_three, december, decisions_of, hana, handicap_at, history_of, jun, lesson_time, mina,
  regrade_at,
}
import ./standings { Standings }

fn seated(clock: Str, black: PupilId, white: PupilId, correcting: Size? = none) -> Seating {
  Seating { played: lesson_time(clock), black, white, correcting }
}

test "what's due follows the games before that minute, and no later ones" {
  book = class_of_three(["13:00", "14:00", "15:00"])
  expect seated(each("12:59", "14:59"), jun, mina).due(book) == :handicap(0)
  expect seated("15:01", jun, mina).due(book) == :handicap(1)
  expect seated("15:01", mina, jun).due(book) == :handicap(-1)
}

test "a decision counts from its own minute" {
  book = class_of_three([])
    .after(:decide(handicap_at("15:00", jun, mina, 5)))
    .after(:decide(regrade_at("16:00", mina, "17k")))

  (clock, step) = each(("14:59", 0), ("15:00", 5), ("15:59", 5), ("16:00", 3))
  expect seated(clock, jun, mina).due(book) == :handicap(step)
}

test "a pair that hasn't played is due what their earned ranks then called for" {
  book = class_of_three(["13:00", "14:00"], 2)
  expect seated("13:30", hana, mina).due(book) == :handicap(0)
    and seated("14:30", hana, mina).due(book) == :handicap(1)
}

test "nothing is due in a minute when a player has another game" {
  book = class_of_three(["13:00", "14:00"])
  expect seated("13:00", hana, each(mina, jun), each(none, some(1))).due(book)
    == :clash(book.history.slips[0])
}

test "a slip that's being corrected neither clashes with itself nor counts toward what's due" {
  book = class_of_three(["13:00", "14:00", "15:00"])
  expect seated(each("15:00", "16:00"), jun, mina, 2).due(book) == :handicap(0)
}

// Replays only the other games before that minute, and the decisions up to it.
fn model_due(seating: Seating, book: Book) -> Due {
  Seating { played, black, white, correcting } = seating
  var earlier = List<Slip>()
  for index, slip in book.history.slips {
    if correcting == index { continue }
    if slip.played == played and (slip.involves(black) or slip.involves(white)) {
      return :clash(slip)
    }

    if slip.played.minutes < played.minutes { earlier.push(slip) }
  }

  decided = book.decisions.entries.filter(decision => decision.from.minutes <= played.minutes)
  ranks = book.pupils.map(pupil => pupil.profile.starting_rank)
  standings = Standings.replay(ranks, history_of(earlier), decisions_of(decided), book.rules)
  :handicap(standings.pairing(black, white).step)
}

test "what's due is the pair's handicap as it stood at that minute" (
  edits: List<Edit>,
  day: Day,
  black: Classmate,
  corrected: u8?,
) {
  book = book_after(edits)
  correcting = chosen_slip(book, corrected)
  for white in 0..class_size {
    if white == black { continue }
    seating = Seating { played: december(day), black, white, correcting }
    expect seating.due(book) == model_due(seating, book)
  }
}
