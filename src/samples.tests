// Pupils and slips that several modules' tests share.
import ./book { Book }
import ./decision { Decision, Regrade, SetHandicap, TakenStep }
import ./decisions { Decisions }
import ./handicap { Step, head_start_for }
import ./history { History }
import ./ladder { Rules, WinCount }
import ./pupil { Profile }
import ./rank { Rank, parse_rank }
import ./score { Color }
import ./seoul_time { SeoulTime }
import ./slip { PupilId, Slip }

// A pupil has the same id in every class that they're in.
pub const mina = 0
pub const jun = 1
pub const seoyeon = 2
pub const minho = 3

// Bo is only in classes of two, with Mina, and Hana is only in the class of three.
pub const bo = 1
pub const hana = 2

// Returns four in the afternoon, on a day that's counted from 1 December 2026.
pub fn december(day: Int) -> SeoulTime {
  first = SeoulTime.read("2026-12-01 16:00") else panic("that's a time")
  SeoulTime { minutes: first.minutes + (day - 1) * 24 * 60 }
}

// Returns a game that was won by resignation.
pub fn game(day: Int, black: PupilId, white: PupilId, winner: Color, step: Step = 0) -> Slip {
  Slip {
    played: december(day),
    black,
    white,
    head_start: head_start_for(step),
    ending: :resigned(if winner is :black { :white } else { :black }),
  }
}

// Returns a time in the lesson on 4 January 2027.
pub fn lesson_time(clock: Str) -> SeoulTime {
  SeoulTime.read("2027-01-04 {clock}") else panic("that's a time")
}

// Returns a game of that lesson, which was won by resignation.
pub fn game_at(clock: Str, black: PupilId, white: PupilId, winner: Color, step: Step = 0) -> Slip {
  Slip { ..game(1, black, white, winner, step), played: lesson_time(clock) }
}

// Mina beats this pupil in an even game at each of these times.
pub fn wins_over(loser: PupilId, clocks: [Text]) -> List<Slip> {
  clocks.map(clock => game_at(clock, mina, loser, :black))
}

fn rank_of(written: Str) -> Rank { parse_rank(written) else panic("that's a rank") }

pub fn regrade_at(clock: Str, pupil: PupilId, rank: Str) -> Decision {
  Decision { from: lesson_time(clock), terms: :regrade(Regrade { pupil, rank: rank_of(rank) }) }
}

pub fn handicap_at(clock: Str, taker: PupilId, giver: PupilId, step: TakenStep) -> Decision {
  Decision { from: lesson_time(clock), terms: :handicap(SetHandicap { taker, giver, step }) }
}

pub fn history_of(slips: [Slip]) -> History {
  var history = History.new()
  for slip in slips { history.add(slip) }
  history
}

pub fn decisions_of(entries: [Decision]) -> Decisions {
  var decisions = Decisions.new()
  for decision in entries { decisions.add(decision) }
  decisions
}

// Enrolls each name at its starting rank, and then records the slips.
pub fn class_of(pupils: [(Str, Str)], slips: [Slip], wins_to_promote: WinCount = 8) -> Book {
  var book = Book.new().after(:set_rules(Rules { wins_to_promote }))
  for (name, rank) in pupils {
    book = book.after(:enroll(Profile { name, starting_rank: rank_of(rank) }))
  }

  for slip in slips { book = book.after(:record(slip)) }
  book
}

// Mina beats Bo at these times.
pub fn mina_and_bo(wins: [Text], wins_to_promote: WinCount = 8) -> Book {
  class_of([("Mina", "20k"), ("Bo", "20k")], wins_over(bo, wins), wins_to_promote)
}

// Mina beats Jun at these times.
pub fn class_of_three(wins: [Text], wins_to_promote: WinCount = 8) -> Book {
  pupils = [("Mina", "20k"), ("Jun", "20k"), ("Hana", "20k")]
  class_of(pupils, wins_over(jun, wins), wins_to_promote)
}

// A class of four, in which three qualifying wins earn a promotion unless another number is given.
pub fn book_with(slips: [Slip], wins_to_promote: WinCount = 3) -> Book {
  pupils = [("Mina", "20k"), ("Jun", "20k"), ("서연", "17k"), ("Minho", "1d")]
  class_of(pupils, slips, wins_to_promote)
}

// Mina beats Jun on 1, 3 and 5 December, which moves their handicap and earns her 19k.
pub fn book_with_streak() -> Book {
  book_with([1, 3, 5].map(day => game(day, mina, jun, :black)))
}

pub fn book_with_announcement() -> Book {
  book_with_streak().after(:announce(mina, december(6).date()))
}

pub fn book_with_lesson(wins_to_promote: WinCount = 8) -> Book {
  book_with(wins_over(jun, ["13:00", "14:00", "15:00"]), wins_to_promote)
}
