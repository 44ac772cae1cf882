// A slip as the teacher types it, and the checks that it has to pass.
import time
import unicode
import ./book { Book, Change }
import ./form { Field, Problem, read_number }
import ./score { Color, Count, Ending, HeadStart, Komi, Stones, Tally, parse_points, points_text }
import ./seoul_time { SeoulTime, parse_clock }
import ./slip { PupilId, Slip }

pub table EndingChoice | title: Str {
  counted              | "Counted"
  black_resigned       | "Black resigned"
  white_resigned       | "White resigned"
}

pub table WinnerChoice | title: Str | color: Color? {
  black                | "Black"    | some(:black)
  white                | "White"    | some(:white)
  draw                 | "Draw"     | none
}

// The time, head start and winner begin blank. A default could be accepted by a stray Enter, and
// they have to come from the slip.
pub data SlipForm {
  // The position in the history of the slip that this one replaces.
  correcting: Size? = none,
  date: Text,
  clock: Text = "",
  black: Text = "",
  white: Text = "",
  stones: Text = "",
  komi: Text = "",
  ending: EndingChoice = :counted,
  black_territory: Text = "",
  black_captures: Text = "",
  white_territory: Text = "",
  white_captures: Text = "",
  winner: WinnerChoice? = none,
  margin: Text = "",
}

pub fn SlipForm.to_correct(book: Book, index: Size) -> SlipForm {
  slip = book.history.slips[index]
  var form = SlipForm {
    correcting: index,
    date: "{slip.played.date()}",
    clock: slip.played.clock_text(),
    black: book.name(slip.black),
    white: book.name(slip.white),
    stones: "{slip.head_start.stones}",
    komi: points_text(slip.head_start.komi_halves),
    winner: WinnerChoice.all.first_where(choice => choice.color == slip.winner()),
  }

  match slip.ending {
    :resigned(:black) => form.ending = :black_resigned
    :resigned(:white) => form.ending = :white_resigned
    :counted(count) => {
      form.black_territory = "{count.black.territory}"
      form.black_captures = "{count.black.captures}"
      form.white_territory = "{count.white.territory}"
      form.white_captures = "{count.white.captures}"
    }
  }

  form
}

pub fn SlipForm.to_change(self, book: Book, now: SeoulTime) -> Change {
  slip = @read_slip(book, now)
  if @correcting is some(index) { :correct(index, slip) } else { :record(slip) }
}

fn SlipForm.read_slip(self, book: Book, now: SeoulTime) -> Slip {
  // The winner on the slip is the one that its count or resignation gives.
  claim if succeeds {
    @winner is some(written) and written.color == result.winner()
  }

  // The head start is the one that was typed, whatever the ladder says.
  claim if succeeds {
    @stones.trim().to_int() == some(result.head_start.stones)
      and parse_points(@komi.trim()) == some(result.head_start.komi_halves)
  }

  played = @read_played(now)
  (black, white) = @read_players(book)
  slip = Slip { played, black, white, head_start: @read_head_start(), ending: @read_ending() }
  @check_result(slip)
  slip
}

pub fn SlipForm.read_played(self, now: SeoulTime) -> SeoulTime {
  date = time.Date.parse(@date.trim())
    else fail Problem { field: :date, message: "Write a real date, such as {now.date()}." }

  if date > now.date() {
    fail Problem { field: :date, message: "That day hasn't come yet." }
  }

  clock = parse_clock(@clock.trim()) else fail Problem {
    field: :clock,
    message: "Write the time by the 24-hour clock, as in 16:30.",
  }

  played = SeoulTime.on(date, clock)
  if played.minutes > now.minutes {
    fail Problem { field: :clock, message: "It's only {now.clock_text()} in Seoul." }
  }

  played
}

pub fn SlipForm.read_players(self, book: Book) -> (PupilId, PupilId) {
  (black, white) = (read_player(:black, @black, book), read_player(:white, @white, book))
  if black == white {
    fail Problem { field: :white, message: "Black and White are the same pupil." }
  }

  (black, white)
}

// The start of a name is enough, if it fits just one of the pupils who still attend.
pub fn read_player(field: Field, typed: Str, book: Book) -> PupilId {
  if book.find_pupil(typed) is some(pupil) { return pupil }
  start = unicode.name_key(typed)
  if start.is_empty() { fail Problem { field, message: "Who played {field.title}?" } }

  var matches = List<PupilId>()
  for id, pupil in book.pupils {
    if pupil.profile.is_attending and unicode.name_key(pupil.profile.name).starts_with(start) {
      matches.push(id)
    }
  }

  if matches is [only] { return only }
  if matches.is_empty() {
    fail Problem { field, message: "No pupil is called {typed}." }
  }

  fail Problem { field, message: "{matches.map(id => "{book.name(id)}").join(" or ")}?" }
}

pub fn SlipForm.read_head_start(self) -> HeadStart {
  stones = parse_stones(@stones.trim())
    else fail Problem { field: :stones, message: "Stones must be 0, or from 2 to 9." }

  komi_halves = parse_komi(@komi.trim()) else fail Problem {
    field: :komi,
    message: "Komi must be whole or half points, such as 6.5, and at most {score.board_points}.",
  }

  HeadStart { stones, komi_halves }
}

fn parse_stones(typed: Str) -> Stones? { Stones.of(try typed.to_int()) }
fn parse_komi(typed: Str) -> Komi? { Komi.of(try parse_points(typed)) }

pub fn SlipForm.read_ending(self) -> Ending {
  match @ending {
    :counted => :counted(@read_count())
    :black_resigned => :resigned(:black)
    :white_resigned => :resigned(:white)
  }
}

fn SlipForm.read_count(self) -> Count {
  black = Tally {
    territory: read_number(:black_territory, @black_territory, 0, score.board_points),
    captures: read_number(:black_captures, @black_captures, 0, score.max_captures),
  }

  white = Tally {
    territory: read_number(:white_territory, @white_territory, 0, score.board_points),
    captures: read_number(:white_captures, @white_captures, 0, score.max_captures),
  }

  if black.territory + white.territory > score.board_points {
    fail Problem { field: :white_territory, message: "The two territories don't fit on a board." }
  }

  Count { black, white }
}

fn SlipForm.check_result(self, slip: Slip) {
  written = @winner else fail Problem { field: :winner, message: "Who does the slip say won?" }
  actual = "the result is {slip.notation()}"
  if written.color != slip.winner() {
    fail Problem { field: :winner, message: "The slip says {written.title}, but {actual}." }
  }

  :counted(count) = slip.ending else return
  margin = @margin.trim()
  if margin.is_empty() { return }
  if parse_points(margin) != count.black_lead(slip.head_start.komi_halves).abs() {
    fail Problem { field: :margin, message: "The slip says by {margin}, but {actual}." }
  }
}
