// What the forms share: their fields, how they read them, and how they report a mistake in one.
import time
import unicode
import ./book { Book }
import ./pupil { Profile }
import ./rank { Rank, parse_rank }
import ./seoul_time { SeoulTime, parse_clock, written_minutes }
import ./slip { PupilId }

pub table Field   | title: Str {
  date            | "Date played"
  clock           | "Time started"
  black           | "Black"
  white           | "White"
  stones          | "Stones used"
  komi            | "Komi used"
  ending          | "Ending"
  black_territory | "Black's territory"
  black_captures  | "Black's captures"
  white_territory | "White's territory"
  white_captures  | "White's captures"
  winner          | "Winner on slip"
  margin          | "Margin on slip"
  pupil_name      | "Name"
  starting_rank   | "Starting rank"
  attendance      | "Attendance"
  streak_length   | "Wins in a streak"
  wins_to_promote | "Wins to promote"
  from_date       | "From date"
  from_clock      | "From time"
  regraded        | "Pupil"
  new_rank        | "New rank"
  taker           | "Who takes it"
  giver           | "Who gives it"
  step            | "Step"
  reason          | "Reason"
}

pub data Problem { field: Field, message: Text }

pub spec fn spells(typed: Str, number: Int) -> Bool { parsed_int(typed.trim()) == some(number) }

pub fn read_number(field: Field, typed: Str, low: Int, high: Int) -> Int {
  if typed.trim().to_int() is some(number) and low <= number <= high { return number }
  fail Problem { field, message: "{field.title} must be a whole number from {low} to {high}." }
}

pub fn read_rank(field: Field, typed: Str) -> Rank {
  parse_rank(typed.trim()) else fail Problem { field, message: "A rank is 30k to 1k, or 1d to 9d." }
}

pub spec fn spells_time(typed_date: Str, typed_clock: Str, written: SeoulTime) -> Bool {
  date = time.Date.parse(typed_date.trim()) else return false
  minutes = written_minutes(typed_clock.trim()) else return false
  written.minutes == date.day_number() * 24 * 60 + minutes
}

pub fn read_time(
  date_field: Field,
  typed_date: Str,
  clock_field: Field,
  typed_clock: Str,
  now: SeoulTime,
) -> SeoulTime {
  date = time.Date.parse(typed_date.trim())
    else fail Problem { field: date_field, message: "Write a real date, such as {now.date()}." }

  if date > now.date() {
    fail Problem { field: date_field, message: "That day hasn't come yet." }
  }

  clock = parse_clock(typed_clock.trim()) else fail Problem {
    field: clock_field,
    message: "Write the time by the 24-hour clock, as in 16:30.",
  }

  written = SeoulTime.on(date, clock)
  if written.minutes > now.minutes {
    fail Problem { field: clock_field, message: "It's only {now.clock_text()} in Seoul." }
  }

  written
}

// A whole name wins. Otherwise the text has to begin the name of just one attending pupil.
pub spec fn names(typed: Str, book: Book, pupil: PupilId) -> Bool {
  if book.find_pupil(typed) is some(named) { return pupil == named }
  pupil < book.pupils.size
    and not unicode.name_key(typed).is_empty()
    and every id, other in book.pupils { is_short_for(typed, other.profile) == (id == pupil) }
}

spec fn is_short_for(typed: Str, profile: Profile) -> Bool {
  profile.is_attending and unicode.name_key(profile.name).starts_with(unicode.name_key(typed))
}

// The start of a name is enough, if it fits just one of the pupils who still attend.
pub fn read_player(field: Field, typed: Str, book: Book) -> PupilId {
  claim if succeeds { names(typed, book, result) }
  claim every pupil: PupilId {
    if names(typed, book, pupil) { succeeds and result == pupil }
  }

  if book.find_pupil(typed) is some(pupil) { return pupil }
  start = unicode.name_key(typed)
  if start.is_empty() { fail Problem { field, message: missing_name_text(field) } }

  var matches = List<PupilId>()
  for id, pupil in book.pupils {
    invariant every found in matches {
      found < id and is_short_for(typed, book.pupils[found].profile)
    }

    invariant every seen in 0..id {
      if is_short_for(typed, book.pupils[seen].profile) { matches.has(seen) }
    }

    invariant matches.size < 2 or matches[0] != matches[1]

    if pupil.profile.is_attending and unicode.name_key(pupil.profile.name).starts_with(start) {
      matches.push(id)
    }
  }

  if matches is [only] { return only }
  if matches.is_empty() {
    fail Problem { field, message: "No pupil is called {typed}." }
  }

  fail Problem { field, message: "{matches.map(id => "{book.name(id)}").join(" or ")}?" }
}

fn missing_name_text(field: Field) -> Text {
  if field is :black | :white { "Who played {field.title}?" } else { "Which pupil?" }
}
