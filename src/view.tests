// These tests type into the whole interface, with no terminal.
import io
import system { FakeDisk }
import ./academy { Academy }
import ./book { Book }
import ./desk { Desk, down, end, erase, escape, flattened, left, submit }
import ./handicap_list
import ./ladder { Rules }
import ./pupil { Profile }
import ./pupil_form { PupilForm }
import ./samples { book_with, book_with_streak, game, handicap_at, jun, mina, seoyeon }
import ./score { Ending, HeadStart }
import ./slip { Slip }
import ./slip_form { SlipForm }
import ./storage { saved_book }

with Fs, Disk, FileInfo, FileControl = FakeDisk.new()

test "Esc goes back to the form, and then discards it" {
  var desk = Desk(Book.new())
  expect desk.press("nMina\r20k{submit}{escape}").contains("20k")
  expect desk.press(escape).contains("Nobody is enrolled") and Fs.files.is_empty()
}

test "a mistake takes the cursor to its field" {
  var desk = Desk(book_with([]))
  expect desk.press("2njun\r40k\r\r").contains("A rank is 30k to 1k")
  expect desk.session.focused_name() == "starting_rank"
  expect desk.press("{erase}4k{submit}").contains("Another pupil has that name")
}

test "a choice is made by its small letter, its capital or the Hangul letter on that key" {
  (ending, winner, attendance) = ("n{down.repeat(6)}", "n{down.repeat(11)}", "2n{down}{down}")
  (to_field, letters, title) = each(
    ("{ending} ", "cCㅊ", "Counted"),
    (ending, "bBㅠ", "Black resigned"),
    (ending, "wWㅈ", "White resigned"),
    (winner, "bBㅠ", "Black"),
    (winner, "wWㅈ", "White"),
    (winner, "dDㅇ", "Draw"),
    ("{attendance} ", "aAㅁ", "Attending"),
    (attendance, "hHㅗ", "Has left"),
  )

  var desk = Desk(book_with([]))
  expect not desk.press(to_field).contains("(x) {title}  ")
  expect desk.press("{each(letters.char_list())}").contains("(x) {title}  ")
}

test "a text field takes the choices' letters as text" {
  letters = each("cbwdah", "CBWDAH", "ㅊㅠㅈㅇㅁㅗ")
  var desk = Desk(book_with([]))
  _ = desk.press("n\r\r{letters}")
  expect desk.app.form == some(:slip(SlipForm { date: "2026-12-20", black: letters }))
  _ = desk.press("{escape}2n{letters}")
  expect desk.app.form == some(:pupil(PupilForm { name: letters }))
}

test "the pages' letter keys answer to Hangul" {
  var desk = Desk(book_with_streak())
  expect desk.press("ㅜ").contains("New slip")
  expect desk.press("{escape}ㅇ").contains("Remove: ")
  expect desk.press("{escape}2ㅁ").contains("no promotion to announce")
  expect desk.press("ㅈ").contains("no announced promotion to withdraw")
}

test "a save that fails changes nothing, and can be tried again" {
  var desk = Desk(Book.new())
  Fs.free_bytes = 0
  expect desk.save("nMina\r20k{submit}").contains("Couldn't save")
  expect desk.app.academy.book == Book.new()
  Fs.free_bytes = 1_000_000
  expect desk.press("y").contains("Saved")
}

test "whatever is pressed, the book changes only to what was previewed" (choices: List<u8>) {
  var desk = Desk.saved(book_with_streak())
  _ = desk.press("")
  for choice in choices.first_items(60) {
    (book, previewed) = (desk.app.academy.book, desk.app.preview?.outcome.book)
    events = desk.session.active_events()
    desk.session.send_event(events[choice % events.size])
    _ = desk.press("")
    expect desk.app.academy.book == book or desk.app.academy.book == previewed
    expect saved_book() == desk.app.academy.book
  }
}

// Each of these opens, leaves or answers a preview.
table Gesture  | keys: Str {
  delete       | "1d"
  correct      | "1\r\x13"
  announce     | "2a"
  withdraw     | "2w"
  enroll       | "2nHana\r5k\x13"
  renumber     | "4\r0\x13"
  regrade      | "5r\r\rj\r5k\x13"
  set_handicap | "5h\r\rj\rmina\r3\x13"
  undecide     | "5d"
  go_back      | "\x1b"
  save         | "y"
}

test "however keys are bunched, only the preview on screen is saved" (bursts: List<List<Gesture>>) {
  var desk = Desk(book_with_streak())
  var screen = desk.press("2{down}")
  for burst in bursts.first_items(10) {
    (book, shown) = (desk.app.academy.book, desk.app.preview?.outcome.book)
    expect (shown is not none) == screen.contains("Preview: nothing is saved yet")
    screen = desk.press(burst.first_items(4).map(gesture => gesture.keys).join(""))
    if burst.first() == some(:save) and shown is not none {
      expect desk.app.academy.book == shown
    } else {
      expect desk.app.academy.book == book or desk.app.academy.book == shown
    }
  }
}

test "a preview that has only just appeared can't be confirmed, even straight after another" {
  var desk = Desk(book_with_streak())
  for keys in ["d", "{escape}{down}d", "y"] {
    desk.session.send_keys(keys, uses_alt: false)
    expect not desk.screen().contains("y save")
    desk.wait(200ms)
  }

  expect desk.press("").contains("y save") and Fs.files.is_empty()
}

test "every screen can be drawn at any size" (columns: u8, rows: u8) {
  var desk = Desk(book_with_streak())
  desk.session.resize((Int(columns), Int(rows)))
  for keys in ["2", "3", "4", "1", "\r", submit, "y", "5", "h\r\rj\rmina\r3", submit, "y", "r"] {
    _ = desk.press(keys)
  }
}

test "a form says how to move on" {
  var desk = Desk(book_with([]))
  expect desk.press("n").contains("enter next")
}

test "if only the list can't be written, the change is kept and the teacher is told" {
  var desk = Desk(book_with_streak())
  io.make_folders("handicaps.txt")
  expect desk.save("d").contains("the handicap list is out of date")
  expect desk.app.academy.book.history.slips.size == 2
  expect saved_book() == desk.app.academy.book
}

test "a book that was replaced isn't reported as unsaved" {
  var desk = Desk(book_with_streak())
  Fs.syncs_before_failure = 1  // The new file is synced and renamed, and then its folder fails.
  screen = desk.save("d")
  expect saved_book().history.slips.size == 2
  expect not screen.contains("nothing is saved yet") and screen.contains("Saved, but")
}

test "whichever step of a save fails, the screens agree with the folder" {
  var desk = Desk.saved(book_with_streak())
  old_list = io.read_text("handicaps.txt")
  Fs.failing_calls = [each(0..60)]
  screen = desk.save("d")
  Fs.failing_calls = []

  (book, list) = (saved_book(), io.read_text("handicaps.txt"))
  expect book == desk.app.academy.book
  expect screen.contains("Couldn't save") == (book == book_with_streak())
  is_current = list == handicap_list.render(Academy(book))
  expect is_current or (list == old_list and screen.contains("list is out of date"))
}

// Losing Mina's promotion moves her handicap against each of 40 pupils that she hasn't played.
fn crowded_book() -> Book {
  var book = book_with_streak()
  for number in 1..=40 {
    book = book.after(:enroll(Profile { name: "Pupil {number}", starting_rank: 10 }))
  }

  book
}

test "every line of a long preview can be scrolled to" {
  var desk = Desk(crowded_book())
  var seen = desk.press("d")
  expect not seen.contains("Pupil 40")
  lines = desk.app.preview?.lines else panic("there's no preview")
  for _ in lines.value { seen += desk.press(down) }
  for line in lines.value { expect seen.contains(line.text) }
}

test "a preview opens at its top, wherever the last one was left" {
  var desk = Desk(crowded_book())
  expect desk.press("d{end}").contains("Pupil 40")
  _ = desk.press(each(escape, "y"))
  expect desk.press("d").contains("Remove: ")
}

test "a long name doesn't push the new handicap off a preview" {
  profile = Profile { name: "박하늘별님구름햇님보다사랑스러우리", starting_rank: 13 }
  var desk = Desk(book_with_streak().after(:amend(seoyeon, profile)))
  expect flattened(desk.press("d")).contains("Mina takes 2 stones → Mina takes 3 stones")
}

type NameLength = Int where 1 <= it <= 20

test "no table cuts anything off at 80 columns" (
  length: NameLength,
  head_start: HeadStart,
  ending: Ending,
  rules: Rules,
) {
  name = each("a", "가", "Kim").repeat(length)
  book = book_with([Slip { ..game(1, mina, seoyeon, :black), head_start, ending }])
    .after(:amend(mina, Profile { name, starting_rank: 10 }))
    .after(:set_rules(rules))
    .after(:decide(handicap_at("15:00", mina, jun, 9)))

  var desk = Desk(book)
  for keys in ["1", "2", "3", left, left, left, "5"] { expect not desk.press(keys).contains("…") }
}

test "any text in any field gives a preview or a message" (at: u8, text: Text) {
  var desk = Desk(book_with_streak())
  _ = desk.press(
    each(
      "n\r1530\rmina\rj\r0\r6.5\r\r45\r5\r41\r3\rw",
      "2\r",
      "4\r",
      "5r\r\rj\r5k",
      "5h\r\rj\rmina\r3",
    )
  )
  _ = desk.press(down.repeat(at % 13) + erase)
  desk.session.send_event(:paste(text))
  _ = desk.press(submit)
  expect (desk.app.preview is none) == (desk.app.notice is not none)
  if desk.app.preview?.outcome.book is some(previewed) {
    expect desk.press("y").contains("Saved") and saved_book() == previewed
  }
}
