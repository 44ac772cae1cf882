// The Slips page and the slip's form, by their keys: entering a slip, the head start that's filled
// in, and a minute that's already taken.
import system { FakeDisk }
import ./book { Change }
import ./desk { Desk, backspace, down, erase, escape, flattened, submit, up }
import ./edits { Edit, Game, book_after, chosen_slip }
import ./pupil { Profile }
import ./samples {
  book_with, book_with_lesson, book_with_streak, class_of_three, december, game, game_at, hana,
  handicap_at, jun, mina, mina_and_bo, regrade_at, wins_over,
}
import ./storage { Folder, saved_book }

with Fs, Disk, FileInfo, FileControl = FakeDisk.new()

// Entering, correcting and deleting

test "a counted slip is added up as it's typed, and its winner is checked" {
  var desk = Desk(book_with([]))
  sum = "Black 45 + 5 = 50    White 41 + 3 + 6.5 = 50.5    W+0.5"
  expect desk.press("n\r1530\rmina\rj\r0\r6.5\r\r45\r5\r41\r3\r").contains(sum)
  expect desk.press("b\r\r").contains("The slip says Black, but the result is W+0.5.")
  expect desk.press("w\r\r").contains("no games yet → Jun 1 of 3")
  expect desk.press("y").contains("2026-12-20 15:30")
  expect Fs.files["handicaps.txt"].contains("Jun 1 of 3")
}

test "a negative komi goes to Black, and is recorded as it was played" {
  var desk = Desk.after_lesson(mina_and_bo([]))
  screen = desk.press("n\r1300\rMina\rBo\r0\r-5.5\r\r40\r2\r44\r3\rb\r0.5\r")
  expect screen.contains("no stones, komi -5.5, B+0.5")
  expect screen.contains("Ladder: even. Counts for neither streak nor promotion.")
  expect screen.contains("The head start isn't the ladder's. It's recorded as it was played.")
}

test "a drawn game is entered as one, and ends the streak" {
  var desk = Desk(book_with([game(1, mina, jun, :black)]))
  screen = desk.press("n\r1530\rmina\rj\r0\r6\r\r45\r5\r41\r3\rd\r\r")
  expect screen.contains("A draw ends any streak") and screen.contains("Mina 1 of 3 → no streak")
  _ = desk.press("y")
  expect saved_book().history.slips.map(slip => slip.notation()) == ["B+R", "Draw"]
}

test "a late slip is previewed, and then listed where it was played" {
  var desk = Desk(book_with_streak())
  screen = desk.press("n{erase}2026-12-02\r1600\rmina\rj\r2\r0.5\rb\rw\r")
  expect screen.contains("Replayed 2 later games") and screen.contains("Jun takes Black → even")
  expect screen.contains("recorded as it was played") and Fs.files.is_empty()
  expect desk.press("y").contains("2 stones, komi 0.5 *") and desk.app.slip_row == 2
}

test "a late slip that undoes a handicap takes back the credit for a win at it" {
  last = game_at("16:00", jun, mina, :black, 1)
  var desk = Desk.after_lesson(book_with_lesson().after(:record(last)))
  screen = desk.press("n\r1330\rmina\rj\r0\r6.5\rb\rw\r")
  expect screen.contains("2027-01-04 16:00 Jun (B) v Mina (W), no stones, komi 0.5, B+R")
  expect screen.contains("was: Ladder: Jun takes Black. Counts for streak and promotion.")
  expect screen.contains("now: Ladder: even. Counts for neither streak nor promotion.")

  _ = desk.press("y")
  saved = Academy(saved_book())
  expect saved.handicap_text(mina, jun) == "even" and saved.streak_text(mina, jun) == "no streak"
  expect saved.progress_text(jun) == "1 of 8 toward 19k"
  expect saved.progress_text(mina) == "3 of 8 toward 19k"
  expect saved.book.history.slips.last() == last
}

test "the selected slip is the one that's corrected or deleted" {
  var desk = Desk(book_with_streak())
  _ = desk.save("\r{down.repeat(6)}b\rw\r")
  _ = desk.save("{down}{down}d")
  expect saved_book().history.slips == [game(3, mina, jun, :black), game(5, mina, jun, :white)]
}

// Filling in the head start

// Mina and Hana start at 20k, and Jun at 23k.
fn uneven_class(changes: [Change] = []) -> Book {
  var book = class_of_three([]).after(:amend(jun, Profile { name: "Jun", starting_rank: 7 }))
  for change in changes { book = book.after(change) }
  book
}

fn three_wins_over_hana() -> List<Change> {
  wins_over(hana, ["13:00", "14:00", "15:00"]).map(slip => Change.record(slip))
}

fn rest_of_row(screen: Str, start: Str) -> Str? {
  rest = try screen.cut_text(start).1
  rest.cut_text("│").0.trim()
}

// Returns what the form shows as its stones and its komi, and then what it says was due.
fn head_start_on(screen: Str) -> Text {
  values = ["Stones used", "Komi used"].map(title => {
    row = rest_of_row(screen, title) else panic("the form isn't open")
    "{row.cut(' ').0}"
  })

  "{values.join(", ")}, {rest_of_row(screen, "Ladder: ") else "nothing due"}"
}

test "an even game's head start is filled in, and Enter accepts it" {
  var desk = Desk.after_lesson(uneven_class())
  screen = desk.press("n\r1300\rMina\rHana\r")
  expect head_start_on(screen) == "0, 6.5, even" and screen.contains("Enter accepts")
  expect not desk.save("\r\rw\rb\r").contains("*")
  expect saved_book().history.slips == [game_at("13:00", mina, hana, :black)]
}

test "the running score, the winner and the margin use a filled-in komi" {
  var desk = Desk.after_lesson(uneven_class())
  expect head_start_on(desk.press("n\r1300\rJun\rMina\r")) == "3, 0.5, Jun takes 3 stones"
  expect desk.press("\r\r\r40\r2\r38\r3\r").contains("White 38 + 3 + 0.5 = 41.5    B+0.5")
  expect desk.press("w{submit}").contains("The slip says White, but the result is B+0.5.")
  expect desk.press("b\r1\r").contains("The slip says by 1, but the result is B+0.5.")
  expect desk.press("{erase}0.5\r").contains("Jun (B) v Mina (W), 3 stones, komi 0.5, B+0.5")
}

test "a filled-in head start follows the date, the time and the players, even after Enter" {
  var desk = Desk.after_lesson(uneven_class(three_wins_over_hana()))
  expect head_start_on(desk.press("n\r1600\rHana\rMina\r\r\r")) == "0, 0.5, Hana takes Black"
  expect head_start_on(desk.press("{up.repeat(6)}{erase}2027-01-03")) == "0, 6.5, even"
  expect head_start_on(desk.press("{backspace}4")) == "0, 0.5, Hana takes Black"
  expect head_start_on(desk.press("\r{erase}1430")) == "0, 6.5, even"
  expect head_start_on(desk.press("\r{erase}Jun")) == "3, 0.5, Jun takes 3 stones"
}

test "a filled-in head start follows the decisions up to its minute" {
  var desk = Desk.after_lesson(uneven_class([
    :decide(handicap_at("15:00", jun, mina, 5)),
    :decide(regrade_at("16:00", mina, "17k")),
  ]))

  (clock, stones) = each(("14:59", 3), ("15:00", 5), ("16:00", 6))
  expect head_start_on(desk.press("n\r{clock}\rJun\rMina"))
    == "{stones}, 0.5, Jun takes {stones} stones"
}

test "nothing is filled in if White was due the help" {
  var desk = Desk.after_lesson(uneven_class())
  expect head_start_on(desk.press("n\r1300\rMina\rJun\r")) == "____, ____, Jun takes 3 stones"
  expect desk.press("\r\rw\rb\r").contains("Stones must be")
  expect desk.session.focused_name() == "stones"

  screen = desk.save("0\r6.5{submit}")
  expect screen.contains("komi 6.5 *") and screen.contains("neither streak nor promotion")
  expect saved_book().history.slips == [game_at("13:00", mina, jun, :black)]
}

test "typing replaces one filled-in value, and leaves the other" {
  var desk = Desk.after_lesson(uneven_class())
  expect head_start_on(desk.press("n\r1300\rJun\rMina\r2")) == "2, 0.5, Jun takes 3 stones"
  screen = desk.save("\r\rw\rb\r")
  expect screen.contains("2 stones, komi 0.5 *") and screen.contains("for streak and promotion")
  expect saved_book().history.slips == [game_at("13:00", jun, mina, :black, 2)]
}

test "a typed value stays when the players change, until it's erased" {
  var desk = Desk.after_lesson(uneven_class())
  expect head_start_on(desk.press("n\r1300\rJun\rMina\r\r0.5")) == "3, 0.5, Jun takes 3 stones"
  expect head_start_on(desk.press("{up.repeat(3)}{erase}")) == "____, 0.5, nothing due"
  expect head_start_on(desk.press("Hana")) == "0, 0.5, even"
  expect head_start_on(desk.press("\r\r\r{erase}")) == "0, 6.5, even"
}

test "nothing is due while the time or a player is wrong, and filling in saves nothing" {
  (rows_up, wrong, right) = each(
    (2, "", "1300"),
    (2, "1801", "1300"),
    (3, "2027-01-05", "2027-01-04"),
    (0, "Jun", "Mina"),
    (0, "Nobody", "Mina"),
  )

  var desk = Desk.after_lesson(uneven_class())
  academy = desk.app.academy
  expect head_start_on(desk.press("n\r1300\rJun\rMina")) == "3, 0.5, Jun takes 3 stones"
  expect head_start_on(desk.press("{up.repeat(rows_up)}{erase}{wrong}"))
    == "____, ____, nothing due"
  expect head_start_on(desk.press("{erase}{right}")) == "3, 0.5, Jun takes 3 stones"
  expect desk.press(escape).contains("no slips yet")
  expect desk.app.academy == academy and Fs.files.is_empty()
}

test "a correction keeps its recorded head start, and says what was due without that slip" {
  var desk = Desk.after_lesson(uneven_class(three_wins_over_hana()))
  expect head_start_on(desk.press("\r\r{erase}1600")) == "0, 6.5, even"
  expect head_start_on(desk.press("\r{erase}Jun")) == "0, 6.5, Jun takes 3 stones"
  _ = desk.save(submit)
  expect saved_book().history.slips.last() == game_at("16:00", jun, hana, :black)
}

test "what's due is worked out again once the book has changed" {
  var desk = Desk.after_lesson(uneven_class(three_wins_over_hana()))
  keys = "n\r1600\rHana\rMina"
  expect head_start_on(desk.press(keys)) == "0, 0.5, Hana takes Black"
  _ = desk.save("{escape}d")
  expect head_start_on(desk.press(keys)) == "0, 6.5, even"
}

test "the form fits under a message, with all of a long name" {
  name = each("Jun", "Jun 박하늘별님구름햇님보다사랑스러우리 Hwang Seung-hyeon (year 3)")
  var desk = Desk.after_lesson(uneven_class([:amend(jun, Profile { name, starting_rank: 7 })]))
  screen = desk.press("n\r1300\rJun\rMina\r\r\r\r40\r2\r38\r3\rw{submit}")
  words = flattened(screen)
  for shown in [
    "Date played",
    "Ladder: {name} takes 3 stones",
    "41.5 B+0.5",
    "says White",
    "discard",
  ] {
    expect words.contains(shown)
  }
}

test "whatever the history, the preview agrees with what the form said and filled in" (
  edits: List<Edit>,
  played: Game,
  is_correction: Bool,
) {
  book = book_after(edits)
  (black, white) = (book.name(played.black), book.name(played.white()))
  opening = if is_correction and not book.history.slips.is_empty() { "\r" } else { "n" }
  fields = ["{december(played.day).date()}", "1600", "{black}", "{white}", "", ""]

  var desk = Desk(book)
  filled = desk.press(opening + fields.map(text => "{erase}{text}\r").join(""))
  previewed = desk.press("w\rb\r")
  due = rest_of_row(filled, "Ladder: ") else {
    expect previewed.contains("already has a slip for that minute")
    expect desk.press("\r\r\r0\r6.5{submit}").contains("already has a slip for that minute")
    return
  }

  if due.starts_with("{white} takes") {
    expect head_start_on(filled).starts_with("____, ____")
    expect rest_of_row(desk.press("0\r6.5{submit}"), "Ladder: ")?.cut('.').0 == due
  } else {
    expect rest_of_row(previewed, "Ladder: ")?.cut('.').0 == due
    expect not previewed.contains("isn't the ladder's")
  }
}

// Clashes

test "nothing is due in a minute when a player has another game, and the form says why" {
  var desk = Desk.after_lesson(uneven_class(three_wins_over_hana()))
  screen = desk.press("n\r1400\rJun\rMina")
  expect head_start_on(screen) == "____, ____, nothing due"
  expect screen.contains("a player already has a game then")
}

test "the second player's copy of a slip is refused" {
  var desk = Desk(book_with_streak())
  screen = desk.press("n{erase}2026-12-03\r1600\rmina\rj\r0\r6.5\rw\rb\r")
  expect screen.contains("already has a slip for that minute") and desk.app.proposal is none
}

test "a slip that's entered twice is told so, whatever is wrong further down" {
  var desk = Desk.after_lesson(mina_and_bo(["13:00"]))
  rest = each("\r\rw\rb", "1\r\rw\rb", "0\r6.5\rw", "0\r6.5\rw\rb")
  expect desk.press("n\r1300\rMina\rBo\r{rest}{submit}")
    .contains("A player already has a slip for that minute: 2027-01-04 13:00 Mina (B) v Bo (W).")
  expect desk.session.focused_name() == "clock" and desk.app.proposal is none
}

test "once a clashing slip's time is changed, its head start is filled in" {
  var desk = Desk.after_lesson(mina_and_bo(["13:00"]))
  _ = desk.press("n\r1300\rMina\rBo\r\r\rw\rb\r")
  expect head_start_on(desk.press("{erase}1400")) == "0, 6.5, even"
  expect desk.press(submit).contains("Add: 2027-01-04 14:00 Mina (B) v Bo (W), no stones, komi 6.5")
}

test "a slip that's corrected doesn't clash with itself" {
  var desk = Desk.after_lesson(mina_and_bo(["13:00"]))
  expect desk.press("\r{submit}").contains("Now: 2027-01-04 13:00 Mina (B) v Bo (W)")
}

test "with a valid time and players, a form reports a clash just when there is one" (
  edits: List<Edit>,
  played: Game,
  corrected: u8?,
  rest: SlipForm,
) {
  book = book_after(edits)
  correcting = chosen_slip(book, corrected)
  (black, white) = (played.black, played.white())
  for day in 1..=12 {
    var app = App(Folder("."), Academy(book))
    date = "{december(day).date()}"
    app.form = :slip(SlipForm {
      ..rest,
      correcting,
      date,
      clock: "1600",
      black: book.name(black),
      white: book.name(white),
    })

    blamed = app.submit(december(20))

    var answers = List<Text>()
    for index, slip in book.history.slips {
      if correcting != index
          and slip.played == december(day)
          and (slip.involves(black) or slip.involves(white)) {
        answers.push("A player already has a slip for that minute: {book.game_text(slip)}.")
      }
    }

    expect (blamed == :clock) == not answers.is_empty()
    if answers.first() is some(first) { expect app.notice?.text == first and app.proposal is none }
  }
}
