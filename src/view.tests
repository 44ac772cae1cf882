// What the screens share. Each page's own tests are beside that page.
import system { FakeDisk }
import ./book { Book }
import ./desk { Desk, down, end, erase, escape, flattened, left, submit }
import ./ladder { Rules }
import ./pupil { Profile }
import ./pupil_form { PupilForm }
import ./samples { book_with, book_with_streak, game, handicap_at, jun, mina, seoyeon }
import ./score { Ending, HeadStart }
import ./slip { Slip }
import ./slip_form { SlipForm }
import ./storage { saved_book }

with Fs, Disk, FileInfo, FileControl = FakeDisk.new()

// Every page

test "a page with nothing to show says what it needs" {
  needs_two = "A game needs two pupils. Press 2 to enroll them."
  var desk = Desk(Book.new())
  expect desk.press("1").contains(needs_two)
  for key in ["3", "5"] {
    expect desk.press(key).contains("Nobody is enrolled yet. Press 2 to add pupils.")
  }

  expect desk.save("2nKim Min\r20k\r\r").contains("Saved")
  expect desk.press("1").contains(needs_two)
  expect desk.press("5").contains("There are no decisions yet.")
}

test "the pages' letter keys answer to Hangul" {
  var desk = Desk(book_with_streak())
  expect desk.press("ㅜ").contains("New slip")
  expect desk.press("{escape}ㅇ").contains("Remove: ")
  expect desk.press("{escape}2ㅁ").contains("no promotion to announce")
  expect desk.press("ㅈ").contains("no announced promotion to withdraw")
}

test "every screen can be drawn at any size" (columns: u8, rows: u8) {
  var desk = Desk(book_with_streak())
  desk.session.resize((Int(columns), Int(rows)))
  for keys in ["2", "3", "4", "1", "\r", submit, "y", "5", "h\r\rj\rmina\r3", submit, "y", "r"] {
    _ = desk.press(keys)
  }
}

type NameLength = Int where 1 <= it <= 20

test "no table cuts anything off at 80 columns" (
  length: NameLength,
  head_start: HeadStart,
  ending: Ending,
  rules: Rules,
) {
  name = each("a", "가", "Kim").repeat(length)
  book = book_with([Slip { ..game(1, mina, seoyeon, :black), head_start, ending }])
    .after(:amend(mina, Profile { name, starting_rank: 10 }))
    .after(:set_rules(rules))
    .after(:decide(handicap_at("15:00", mina, jun, 9)))

  var desk = Desk(book)
  for keys in ["1", "2", "3", left, left, left, "5"] { expect not desk.press(keys).contains("…") }
}

// Every form

test "a form says how to move on" {
  var desk = Desk(book_with([]))
  expect desk.press("n").contains("enter next")
}

test "Esc goes back to the form, and then discards it" {
  var desk = Desk(Book.new())
  expect desk.press("nMina\r20k{submit}{escape}").contains("20k")
  expect desk.press(escape).contains("Nobody is enrolled") and Fs.files.is_empty()
}

test "a mistake takes the cursor to its field" {
  var desk = Desk(book_with([]))
  expect desk.press("2njun\r40k\r\r").contains("A rank is 30k to 1k")
  expect desk.session.focused_name() == "starting_rank"
  expect desk.press("{erase}4k{submit}").contains("Another pupil has that name")
}

test "a choice is made by its small letter, its capital or the Hangul letter on that key" {
  (ending, winner, attendance) = ("n{down.repeat(6)}", "n{down.repeat(11)}", "2n{down}{down}")
  (to_field, letters, title) = each(
    ("{ending} ", "cCㅊ", "Counted"),
    (ending, "bBㅠ", "Black resigned"),
    (ending, "wWㅈ", "White resigned"),
    (winner, "bBㅠ", "Black"),
    (winner, "wWㅈ", "White"),
    (winner, "dDㅇ", "Draw"),
    ("{attendance} ", "aAㅁ", "Attending"),
    (attendance, "hHㅗ", "Has left"),
  )

  var desk = Desk(book_with([]))
  expect not desk.press(to_field).contains("(x) {title}  ")
  expect desk.press("{each(letters.char_list())}").contains("(x) {title}  ")
}

test "a text field takes the choices' letters as text" {
  letters = each("cbwdah", "CBWDAH", "ㅊㅠㅈㅇㅁㅗ")
  var desk = Desk(book_with([]))
  _ = desk.press("n\r\r{letters}")
  expect desk.app.form == some(:slip(SlipForm { date: "2026-12-20", black: letters }))
  _ = desk.press("{escape}2n{letters}")
  expect desk.app.form == some(:pupil(PupilForm { name: letters }))
}

test "any text in any field gives a preview or a message" (at: u8, text: Text) {
  var desk = Desk(book_with_streak())
  _ = desk.press(
    each(
      "n\r1530\rmina\rj\r0\r6.5\r\r45\r5\r41\r3\rw",
      "2\r",
      "4\r",
      "5r\r\rj\r5k",
      "5h\r\rj\rmina\r3",
    )
  )
  _ = desk.press(down.repeat(at % 13) + erase)
  desk.session.send_event(:paste(text))
  _ = desk.press(submit)
  expect (desk.app.proposal is none) == (desk.app.notice is not none)
  if desk.app.proposal?.preview.outcome.book is some(previewed) {
    expect desk.press("y").contains("Saved") and saved_book() == previewed
  }
}

// A preview's screen

// Losing Mina's promotion moves her handicap against each of 40 pupils that she hasn't played.
fn crowded_book() -> Book {
  var book = book_with_streak()
  for number in 1..=40 {
    book = book.after(:enroll(Profile { name: "Pupil {number}", starting_rank: 10 }))
  }

  book
}

test "every line of a long preview can be scrolled to" {
  var desk = Desk(crowded_book())
  var seen = desk.press("d")
  expect not seen.contains("Pupil 40")
  lines = desk.app.proposal?.preview.lines else panic("there's no preview")
  for _ in lines.value { seen += desk.press(down) }
  for line in lines.value { expect seen.contains(line.text) }
}

test "a preview opens at its top, wherever the last one was left" {
  var desk = Desk(crowded_book())
  expect desk.press("d{end}").contains("Pupil 40")
  _ = desk.press(each(escape, "y"))
  expect desk.press("d").contains("Remove: ")
}

test "a long name doesn't push the new handicap off a preview" {
  profile = Profile { name: "박하늘별님구름햇님보다사랑스러우리", starting_rank: 13 }
  var desk = Desk(book_with_streak().after(:amend(seoyeon, profile)))
  expect flattened(desk.press("d")).contains("Mina takes 2 stones → Mina takes 3 stones")
}
