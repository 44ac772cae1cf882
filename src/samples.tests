// Pupils and slips that several modules' tests share.
import ./book { Book }
import ./decision { Decision, Regrade, SetHandicap, TakenStep }
import ./decisions { Decisions }
import ./handicap { Step, head_start_for }
import ./history { History }
import ./ladder { Rules, WinCount }
import ./pupil { Profile }
import ./rank { parse_rank }
import ./score { Color }
import ./seoul_time { SeoulTime }
import ./slip { PupilId, Slip }

pub const mina = 0
pub const jun = 1
pub const seoyeon = 2
pub const minho = 3

// Returns four in the afternoon, on a day that's counted from 1 December 2026.
pub fn december(day: Int) -> SeoulTime {
  first = SeoulTime.read("2026-12-01 16:00") else panic("that's a time")
  SeoulTime { minutes: first.minutes + (day - 1) * 24 * 60 }
}

// Returns a game that was won by resignation.
pub fn game(day: Int, black: PupilId, white: PupilId, winner: Color, step: Step = 0) -> Slip {
  Slip {
    played: december(day),
    black,
    white,
    head_start: head_start_for(step),
    ending: :resigned(if winner is :black { :white } else { :black }),
  }
}

pub fn history_of(slips: [Slip]) -> History {
  var history = History.new()
  for slip in slips { history.add(slip) }
  history
}

// Mina and Jun are 20k, 서연 is 17k and Minho is 1d. Three qualifying wins earn a promotion.
pub fn book_with(slips: [Slip]) -> Book {
  var book = Book.new().after(:set_rules(Rules { wins_to_promote: 3 }))
  for (name, starting_rank) in [("Mina", 10), ("Jun", 10), ("서연", 13), ("Minho", 30)] {
    book = book.after(:enroll(Profile { name, starting_rank }))
  }

  for slip in slips { book = book.after(:record(slip)) }
  book
}

// Mina beats Jun on 1, 3 and 5 December, which moves their handicap and earns her 19k.
pub fn book_with_streak() -> Book {
  book_with([1, 3, 5].map(day => game(day, mina, jun, :black)))
}

pub fn book_with_announcement() -> Book {
  book_with_streak().after(:announce(mina, december(6).date()))
}

// Returns a time in the lesson on 4 January 2027.
pub fn lesson_time(clock: Str) -> SeoulTime {
  SeoulTime.read("2027-01-04 {clock}") else panic("that's a time")
}

// Returns a game of that lesson, which was won by resignation.
pub fn game_at(clock: Str, black: PupilId, white: PupilId, winner: Color, step: Step = 0) -> Slip {
  Slip { ..game(1, black, white, winner, step), played: lesson_time(clock) }
}

// Mina and Jun start at 20k, and she wins even games at 13:00, 14:00 and 15:00.
pub fn book_with_lesson(rules: Rules = Rules {}) -> Book {
  var book = book_with([]).after(:set_rules(rules))
  for clock in ["13:00", "14:00", "15:00"] {
    book = book.after(:record(game_at(clock, mina, jun, :black)))
  }

  book
}

pub fn regrade_at(clock: Str, pupil: PupilId, written_rank: Str) -> Decision {
  rank = parse_rank(written_rank) else panic("that's a rank")
  Decision { from: lesson_time(clock), terms: :regrade(Regrade { pupil, rank }) }
}

pub fn handicap_at(clock: Str, taker: PupilId, giver: PupilId, step: TakenStep) -> Decision {
  Decision { from: lesson_time(clock), terms: :handicap(SetHandicap { taker, giver, step }) }
}

pub fn decisions_of(entries: [Decision]) -> Decisions {
  var decisions = Decisions.new()
  for decision in entries { decisions.add(decision) }
  decisions
}

// The third pupil of `class_of_three`.
pub const bo = 2

// Mina, Jun and Bo start at 20k, and she beats Jun in even games at these times.
pub fn class_of_three(wins: [Str], wins_to_promote: WinCount = 8) -> Book {
  var book = Book.new().after(:set_rules(Rules { wins_to_promote }))
  for name in ["Mina", "Jun", "Bo"] {
    book = book.after(:enroll(Profile { name, starting_rank: 10 }))
  }

  for clock in wins {
    book = book.after(:record(game_at(clock, mina, jun, :black)))
  }

  book
}

// Mina and Bo are the only pupils, and start at 20k. She beats him in an even game at each hour.
pub fn mina_and_bo(hours: [Int], wins_to_promote: WinCount = 8) -> Book {
  var book = Book.new().after(:set_rules(Rules { wins_to_promote }))
  for name in ["Mina", "Bo"] {
    book = book.after(:enroll(Profile { name, starting_rank: 10 }))
  }

  for hour in hours { book = book.after(:record(win_over_bo(hour))) }
  book
}

pub fn win_over_bo(hour: Int) -> Slip { game_at("{hour.zero_pad(2)}:00", mina, 1, :black) }
