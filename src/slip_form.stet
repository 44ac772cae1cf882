// A slip as the teacher types it, and the checks that it has to pass.
import ./book { Book, Change }
import ./form { Problem, names, read_number, read_player, read_time, spells, spells_time }
import ./handicap { head_start_for }
import ./score {
  Color, Count, Ending, HeadStart, Komi, Stones, Tally, parse_points, points_text, written_halves,
}
import ./seating { Due, Seating }
import ./seoul_time { SeoulTime }
import ./slip { PupilId, Slip }

pub table EndingChoice | title: Str {
  counted              | "Counted"
  black_resigned       | "Black resigned"
  white_resigned       | "White resigned"
}

pub table WinnerChoice | title: Str | color: Color? {
  black                | "Black"    | some(:black)
  white                | "White"    | some(:white)
  draw                 | "Draw"     | none
}

// The time and winner begin blank. A default could be accepted by a stray Enter, and they have to
// come from the slip. A head start that's filled in isn't kept here, so it can't outlast the time
// and players that it was due for.
pub data SlipForm {
  // The position in the history of the slip that this one replaces.
  correcting: Size? = none,
  date: Text,
  clock: Text = "",
  black: Text = "",
  white: Text = "",
  stones: Text = "",
  komi: Text = "",
  ending: EndingChoice = :counted,
  black_territory: Text = "",
  black_captures: Text = "",
  white_territory: Text = "",
  white_captures: Text = "",
  winner: WinnerChoice? = none,
  margin: Text = "",
}

pub fn SlipForm.to_correct(book: Book, index: Size) -> SlipForm {
  // The form opens with what was recorded, so correcting one field doesn't alter another.
  spec recorded = book.history.slips[index]
  claim result.correcting == some(index)
  claim result.black == book.name(recorded.black) and result.white == book.name(recorded.white)
  claim names(result.black, book, recorded.black) and names(result.white, book, recorded.white)
  claim result.has_time(recorded.played)
  claim result.has_head_start(recorded.head_start)
  claim result.has_ending(recorded.ending) and result.has_result(recorded)

  slip = book.history.slips[index]
  var form = SlipForm {
    correcting: index,
    date: "{slip.played.date()}",
    clock: slip.played.clock_text(),
    black: book.name(slip.black),
    white: book.name(slip.white),
    stones: "{slip.head_start.stones}",
    komi: points_text(slip.head_start.komi_halves),
    winner: WinnerChoice.all.first_where(choice => choice.color == slip.winner()),
  }

  match slip.ending {
    :resigned(:black) => form.ending = :black_resigned
    :resigned(:white) => form.ending = :white_resigned
    :counted(count) => {
      form.black_territory = "{count.black.territory}"
      form.black_captures = "{count.black.captures}"
      form.white_territory = "{count.white.territory}"
      form.white_captures = "{count.white.captures}"
    }
  }

  form
}

// Returns none while the date, the time or a player is missing or wrong.
pub fn SlipForm.seating(self, book: Book, now: SeoulTime) -> Seating? {
  claim if result is some(seating) { @has_seating(seating, book, now) }
  claim every seating: Seating {
    if @has_seating(seating, book, now) { result == some(seating) }
  }

  played = read_time(:date, @date, :clock, @clock, now) catch _ { return none }
  (black, white) = @read_players(book) catch _ { return none }
  Seating { played, black, white, correcting: @correcting }
}

// The screens get this from `App.look_up_due`, which remembers it.
pub fn SlipForm.due(self, book: Book, now: SeoulTime) -> Due? {
  (try @seating(book, now)).due(book)
}

spec fn SlipForm.has_seating(self, seating: Seating, book: Book, now: SeoulTime) -> Bool {
  @has_time(seating.played)
    and seating.played.minutes <= now.minutes
    and names(@black, book, seating.black)
    and names(@white, book, seating.white)
    and @correcting == seating.correcting
}

// Returns the form with the head start that Black is due, wherever nothing is typed. If White is
// due the help, no head start with these colors is the ladder's.
pub fn SlipForm.filled_in(self, due: Due?) -> SlipForm {
  // Nothing that was typed or recorded is replaced, and the players aren't swapped.
  claim result == SlipForm { ..self, stones: result.stones, komi: result.komi }
  claim @stones.is_empty() or result.stones == @stones
  claim @komi.is_empty() or result.komi == @komi

  claim if due is some(:handicap(step)) and step >= 0 {
    listed = head_start_for(step)
    (not @stones.is_empty() or spells(result.stones, listed.stones))
      and (not @komi.is_empty() or written_halves(result.komi.trim()) == some(listed.komi_halves))
  } else {
    result == self
  }

  var form = copy self
  if due is some(:handicap(step)) and step >= 0 {
    head_start = head_start_for(step)
    if @stones.is_empty() { form.stones = "{head_start.stones}" }
    if @komi.is_empty() { form.komi = points_text(head_start.komi_halves) }
  }

  form
}

// Checks the form as the teacher sees it, with what's due filled in. A clash leaves the head start
// unfilled, so it's reported before the fields below the players.
pub fn SlipForm.to_filled_change(self, due: Due?, book: Book, now: SeoulTime) -> Change {
  if due is some(:clash(recorded)) {
    fail Problem { field: :clock, message: clash_text(recorded, book) }
  }

  @filled_in(due).to_change(book, now)
}

pub fn clash_text(recorded: Slip, book: Book) -> Text {
  "A player already has a slip for that minute: {book.game_text(recorded)}."
}

pub fn SlipForm.to_change(self, book: Book, now: SeoulTime) -> Change {
  // The change has the slip that was typed, and replaces only the one that's being corrected.
  claim if succeeds {
    result.new_slip() is some(slip) and @describes(slip, book, now)
  }

  claim if succeeds { result.target_slip() == @correcting }

  // A form that's filled in properly is never refused.
  claim every slip: Slip {
    if @describes(slip, book, now) { succeeds }
  }

  slip = @read_slip(book, now)
  if @correcting is some(index) { :correct(index, slip) } else { :record(slip) }
}

// A form's slip is for the seating whose handicap it showed, and has what was filled in from that.
pub proof fn slips_have_what_was_filled_in(
  typed: SlipForm,
  book: Book,
  now: SeoulTime,
  due: Due?,
  change: Change,
  slip: Slip,
) {
  require typed.filled_in(due).to_change(book, now) returns checked and change == checked
  require change.new_slip() == some(slip)

  claim typed.seating(book, now) is some(seating)
    and seating.is_for(slip)
    and change == seating.change(slip)

  claim if due is some(:handicap(step)) and step >= 0 {
    (not typed.stones.is_empty() or slip.head_start.stones == head_start_for(step).stones)
      and (not typed.komi.is_empty()
        or slip.head_start.komi_halves == head_start_for(step).komi_halves)
  }
}

spec fn SlipForm.describes(self, slip: Slip, book: Book, now: SeoulTime) -> Bool {
  @has_time(slip.played)
    and slip.played.minutes <= now.minutes
    and names(@black, book, slip.black)
    and names(@white, book, slip.white)
    and @has_head_start(slip.head_start)
    and @has_ending(slip.ending)
    and @has_result(slip)
}

spec fn SlipForm.has_time(self, played: SeoulTime) -> Bool { spells_time(@date, @clock, played) }

spec fn SlipForm.has_head_start(self, used: HeadStart) -> Bool {
  spells(@stones, used.stones) and written_halves(@komi.trim()) == some(used.komi_halves)
}

spec fn SlipForm.has_ending(self, ending: Ending) -> Bool {
  match ending {
    :resigned(:black) => @ending is :black_resigned
    :resigned(:white) => @ending is :white_resigned
    :counted(count) => @ending is :counted
      and spells(@black_territory, count.black.territory)
      and spells(@black_captures, count.black.captures)
      and spells(@white_territory, count.white.territory)
      and spells(@white_captures, count.white.captures)
  }
}

// The written winner is right, and so is a counted game's margin unless it's blank.
spec fn SlipForm.has_result(self, slip: Slip) -> Bool {
  is_right_winner = match slip.winner() {
    some(:black) => @winner == some(:black)
    some(:white) => @winner == some(:white)
    none => @winner == some(:draw)
  }

  :counted(count) = slip.ending else return is_right_winner
  lead = count.black_lead(slip.head_start.komi_halves)
  margin = @margin.trim()
  is_right_winner and (margin.is_empty() or written_halves(margin) == some(max(lead, -lead)))
}

fn SlipForm.read_slip(self, book: Book, now: SeoulTime) -> Slip {
  played = read_time(:date, @date, :clock, @clock, now)
  (black, white) = @read_players(book)
  slip = Slip { played, black, white, head_start: @read_head_start(), ending: @read_ending() }
  @check_result(slip)
  slip
}

fn SlipForm.read_players(self, book: Book) -> (PupilId, PupilId) {
  (black, white) = (read_player(:black, @black, book), read_player(:white, @white, book))
  if black == white {
    fail Problem { field: :white, message: "Black and White are the same pupil." }
  }

  (black, white)
}

pub fn SlipForm.read_head_start(self) -> HeadStart {
  stones = parse_stones(@stones.trim())
    else fail Problem { field: :stones, message: "Stones must be 0, or from 2 to 9." }

  komi_halves = parse_komi(@komi.trim()) else fail Problem {
    field: :komi,
    message: "Komi must be whole or half points, such as 6.5, and at most {score.board_points}.",
  }

  HeadStart { stones, komi_halves }
}

fn parse_stones(typed: Str) -> Stones? { Stones.of(try typed.to_int()) }
fn parse_komi(typed: Str) -> Komi? { Komi.of(try parse_points(typed)) }

pub fn SlipForm.read_ending(self) -> Ending {
  match @ending {
    :counted => :counted(@read_count())
    :black_resigned => :resigned(:black)
    :white_resigned => :resigned(:white)
  }
}

fn SlipForm.read_count(self) -> Count {
  black = Tally {
    territory: read_number(:black_territory, @black_territory, 0, score.board_points),
    captures: read_number(:black_captures, @black_captures, 0, score.max_captures),
  }

  white = Tally {
    territory: read_number(:white_territory, @white_territory, 0, score.board_points),
    captures: read_number(:white_captures, @white_captures, 0, score.max_captures),
  }

  if black.territory + white.territory > score.board_points {
    fail Problem { field: :white_territory, message: "The two territories don't fit on a board." }
  }

  Count { black, white }
}

fn SlipForm.check_result(self, slip: Slip) {
  written = @winner else fail Problem { field: :winner, message: "Who does the slip say won?" }
  actual = "the result is {slip.notation()}"
  if written.color != slip.winner() {
    fail Problem { field: :winner, message: "The slip says {written.title}, but {actual}." }
  }

  :counted(count) = slip.ending else return
  margin = @margin.trim()
  if margin.is_empty() { return }
  if parse_points(margin) != count.black_lead(slip.head_start.komi_halves).abs() {
    fail Problem { field: :margin, message: "The slip says by {margin}, but {actual}." }
  }
}
