// These tests type into the whole interface, with no terminal.
import io
import system { FakeDisk }
import ./academy { Academy }
import ./book { Book }
import ./decision { Decision }
import ./desk { Desk, down, end, erase, escape, flattened, left, printed_list, submit }
import ./handicap_list
import ./ladder { Rules }
import ./pupil { Profile }
import ./pupil_form { PupilForm }
import ./samples {
  book_with, book_with_streak, class_of_three, game, game_at, hana, handicap_at, jun, lesson_time,
  mina, mina_and_bo, regrade_at, seoyeon,
}
import ./score { Ending, HeadStart }
import ./slip { Slip }
import ./slip_form { SlipForm }
import ./storage { saved_book }

with Fs, Disk, FileInfo, FileControl = FakeDisk.new()

test "a pupil is saved only when the preview is confirmed" {
  var desk = Desk(Book.new())
  expect desk.press("n김 서연\r17급\r\r\r\r").contains("Enroll 김 서연, starting at 17k")
  expect Fs.files.is_empty()
  expect desk.press(each("y", "ㅛ")).contains("0 of 8 toward 16k")
  expect saved_book().name(0) == "김 서연"
}

test "Esc goes back to the form, and then discards it" {
  var desk = Desk(Book.new())
  expect desk.press("nMina\r20k{submit}{escape}").contains("20k")
  expect desk.press(escape).contains("Nobody is enrolled") and Fs.files.is_empty()
}

test "a mistake takes the cursor to its field" {
  var desk = Desk(book_with([]))
  expect desk.press("2njun\r40k\r\r").contains("A rank is 30k to 1k")
  expect desk.session.focused_name() == "starting_rank"
  expect desk.press("{erase}4k{submit}").contains("Another pupil has that name")
}

test "a pupil who leaves comes off the handicap list" {
  var desk = Desk(book_with([]))
  expect desk.save("2{down}\r\r\rh\r").contains("has left")
  expect not Fs.files["handicaps.txt"].contains("Mina")
}

test "a choice is made by its small letter, its capital or the Hangul letter on that key" {
  (ending, winner, attendance) = ("n{down.repeat(6)}", "n{down.repeat(11)}", "2n{down}{down}")
  (to_field, letters, title) = each(
    ("{ending} ", "cCㅊ", "Counted"),
    (ending, "bBㅠ", "Black resigned"),
    (ending, "wWㅈ", "White resigned"),
    (winner, "bBㅠ", "Black"),
    (winner, "wWㅈ", "White"),
    (winner, "dDㅇ", "Draw"),
    ("{attendance} ", "aAㅁ", "Attending"),
    (attendance, "hHㅗ", "Has left"),
  )

  var desk = Desk(book_with([]))
  expect not desk.press(to_field).contains("(x) {title}  ")
  expect desk.press("{each(letters.char_list())}").contains("(x) {title}  ")
}

test "a text field takes the choices' letters as text" {
  letters = each("cbwdah", "CBWDAH", "ㅊㅠㅈㅇㅁㅗ")
  var desk = Desk(book_with([]))
  _ = desk.press("n\r\r{letters}")
  expect desk.app.form == some(:slip(SlipForm { date: "2026-12-20", black: letters }))
  _ = desk.press("{escape}2n{letters}")
  expect desk.app.form == some(:pupil(PupilForm { name: letters }))
}

test "the pages' letter keys answer to Hangul" {
  var desk = Desk(book_with_streak())
  expect desk.press("ㅜ").contains("New slip")
  expect desk.press("{escape}ㅇ").contains("Remove: ")
  expect desk.press("{escape}2ㅁ").contains("no promotion to announce")
  expect desk.press("ㅈ").contains("no announced promotion to withdraw")
}

test "a save that fails changes nothing, and can be tried again" {
  var desk = Desk(Book.new())
  Fs.free_bytes = 0
  expect desk.save("nMina\r20k{submit}").contains("Couldn't save")
  expect desk.app.academy.book == Book.new()
  Fs.free_bytes = 1_000_000
  expect desk.press("y").contains("Saved")
}

test "an announced promotion survives a deleted slip, until the teacher withdraws it" {
  var desk = Desk(book_with_streak())
  expect desk.press("2a").contains("no promotion to announce")
  expect desk.press(down).contains("19k is ready to announce")
  expect desk.save("a").contains("Announced  19k on 2026-12-20")

  expect desk.press("1d").contains("announced 19k stands")
  expect desk.press("y2").contains("stands, 1 win short")
  expect Fs.files["handicaps.txt"].contains("Mina, 19k")

  expect desk.save("w").contains("Announced  nothing yet")
  expect Fs.files["handicaps.txt"].contains("Mina, 20k")
}

test "the handicaps page goes from pupil to pupil" {
  var desk = Desk(book_with_streak())
  first = desk.press("3")
  expect first.contains("Jun, 20k") and first.contains("Jun takes Black")
  last = desk.press(left)
  expect last.contains("서연, 17k") and last.contains("서연 takes 9 stones")
}

test "new numbers for the ladder are previewed against the whole history" {
  var desk = Desk(book_with_streak())
  expect desk.press("4\r{erase}0\r\r").contains("must be a whole number from 1")
  expect desk.press("{erase}4\r\r").contains("Jun takes Black → even")
  expect desk.press("y").contains("after 4 wins in a row")
}

test "the Ladder page explains qualifying and decisions, and fits even under a notice" {
  var desk = Desk(book_with_streak())
  screen = desk.save("4\r{erase}9999\r{erase}9999\r")
  expect screen.contains("Saved") and screen.contains("The steps are even")
  expect screen.contains("only a teacher can withdraw it.") and not screen.contains("…")
  expect screen.contains("can regrade a pupil") and screen.contains("leaves earlier games alone.")

  words = flattened(screen)
  expect words.contains("more help than the pair's handicap and more than their ranks call for")
  expect words.contains("never qualifies if the winner's earned rank is 9d, or is 10 or more ranks")
}

test "whatever is pressed, the book changes only to what was previewed" (choices: List<u8>) {
  var desk = Desk.saved(book_with_streak())
  _ = desk.press("")
  for choice in choices.first_items(60) {
    (book, previewed) = (desk.app.academy.book, desk.app.preview?.outcome.book)
    events = desk.session.active_events()
    desk.session.send_event(events[choice % events.size])
    _ = desk.press("")
    expect desk.app.academy.book == book or desk.app.academy.book == previewed
    expect saved_book() == desk.app.academy.book
  }
}

// Each of these opens, leaves or answers a preview.
table Gesture  | keys: Str {
  delete       | "1d"
  correct      | "1\r\x13"
  announce     | "2a"
  withdraw     | "2w"
  enroll       | "2nHana\r5k\x13"
  renumber     | "4\r0\x13"
  regrade      | "5r\r\rj\r5k\x13"
  set_handicap | "5h\r\rj\rmina\r3\x13"
  undecide     | "5d"
  go_back      | "\x1b"
  save         | "y"
}

test "however keys are bunched, only the preview on screen is saved" (bursts: List<List<Gesture>>) {
  var desk = Desk(book_with_streak())
  var screen = desk.press("2{down}")
  for burst in bursts.first_items(10) {
    (book, shown) = (desk.app.academy.book, desk.app.preview?.outcome.book)
    expect (shown is not none) == screen.contains("Preview: nothing is saved yet")
    screen = desk.press(burst.first_items(4).map(gesture => gesture.keys).join(""))
    if burst.first() == some(:save) and shown is not none {
      expect desk.app.academy.book == shown
    } else {
      expect desk.app.academy.book == book or desk.app.academy.book == shown
    }
  }
}

test "a preview that has only just appeared can't be confirmed, even straight after another" {
  var desk = Desk(book_with_streak())
  for keys in ["d", "{escape}{down}d", "y"] {
    desk.session.send_keys(keys, uses_alt: false)
    expect not desk.screen().contains("y save")
    desk.wait(200ms)
  }

  expect desk.press("").contains("y save") and Fs.files.is_empty()
}

test "every screen can be drawn at any size" (columns: u8, rows: u8) {
  var desk = Desk(book_with_streak())
  desk.session.resize((Int(columns), Int(rows)))
  for keys in ["2", "3", "4", "1", "\r", submit, "y", "5", "h\r\rj\rmina\r3", submit, "y", "r"] {
    _ = desk.press(keys)
  }
}

test "a form says how to move on" {
  var desk = Desk(book_with([]))
  expect desk.press("n").contains("enter next")
}

test "if only the list can't be written, the change is kept and the teacher is told" {
  var desk = Desk(book_with_streak())
  io.make_folders("handicaps.txt")
  expect desk.save("d").contains("the handicap list is out of date")
  expect desk.app.academy.book.history.slips.size == 2
  expect saved_book() == desk.app.academy.book
}

test "a book that was replaced isn't reported as unsaved" {
  var desk = Desk(book_with_streak())
  Fs.syncs_before_failure = 1  // The new file is synced and renamed, and then its folder fails.
  screen = desk.save("d")
  expect saved_book().history.slips.size == 2
  expect not screen.contains("nothing is saved yet") and screen.contains("Saved, but")
}

test "whichever step of a save fails, the screens agree with the folder" {
  var desk = Desk.saved(book_with_streak())
  old_list = io.read_text("handicaps.txt")
  Fs.failing_calls = [each(0..60)]
  screen = desk.save("d")
  Fs.failing_calls = []

  (book, list) = (saved_book(), io.read_text("handicaps.txt"))
  expect book == desk.app.academy.book
  expect screen.contains("Couldn't save") == (book == book_with_streak())
  is_current = list == handicap_list.render(Academy(book))
  expect is_current or (list == old_list and screen.contains("list is out of date"))
}

// Losing Mina's promotion moves her handicap against each of 40 pupils that she hasn't played.
fn crowded_book() -> Book {
  var book = book_with_streak()
  for number in 1..=40 {
    book = book.after(:enroll(Profile { name: "Pupil {number}", starting_rank: 10 }))
  }

  book
}

test "every line of a long preview can be scrolled to" {
  var desk = Desk(crowded_book())
  var seen = desk.press("d")
  expect not seen.contains("Pupil 40")
  lines = desk.app.preview?.lines else panic("there's no preview")
  for _ in lines.value { seen += desk.press(down) }
  for line in lines.value { expect seen.contains(line.text) }
}

test "a preview opens at its top, wherever the last one was left" {
  var desk = Desk(crowded_book())
  expect desk.press("d{end}").contains("Pupil 40")
  _ = desk.press(each(escape, "y"))
  expect desk.press("d").contains("Remove: ")
}

test "a long name doesn't push the new handicap off a preview" {
  profile = Profile { name: "박하늘별님구름햇님보다사랑스러우리", starting_rank: 13 }
  var desk = Desk(book_with_streak().after(:amend(seoyeon, profile)))
  expect flattened(desk.press("d")).contains("Mina takes 2 stones → Mina takes 3 stones")
}

test "a long name doesn't hide the stones on the Handicaps page" {
  profile = Profile { name: "Hwang Seung-hyeon (year 3)", starting_rank: 13 }
  var desk = Desk(book_with([]).after(:amend(seoyeon, profile)))
  screen = desk.press("3")
  expect screen.contains("(year 3), 17k") and screen.words().has("9")
}

type NameLength = Int where 1 <= it <= 20

test "no table cuts anything off at 80 columns" (
  length: NameLength,
  head_start: HeadStart,
  ending: Ending,
  rules: Rules,
) {
  name = each("a", "가", "Kim").repeat(length)
  book = book_with([Slip { ..game(1, mina, seoyeon, :black), head_start, ending }])
    .after(:amend(mina, Profile { name, starting_rank: 10 }))
    .after(:set_rules(rules))
    .after(:decide(handicap_at("15:00", mina, jun, 9)))

  var desk = Desk(book)
  for keys in ["1", "2", "3", left, left, left, "5"] { expect not desk.press(keys).contains("…") }
}

test "any text in any field gives a preview or a message" (at: u8, text: Text) {
  var desk = Desk(book_with_streak())
  _ = desk.press(
    each(
      "n\r1530\rmina\rj\r0\r6.5\r\r45\r5\r41\r3\rw",
      "2\r",
      "4\r",
      "5r\r\rj\r5k",
      "5h\r\rj\rmina\r3",
    )
  )
  _ = desk.press(down.repeat(at % 13) + erase)
  desk.session.send_event(:paste(text))
  _ = desk.press(submit)
  expect (desk.app.preview is none) == (desk.app.notice is not none)
  if desk.app.preview?.outcome.book is some(previewed) {
    expect desk.press("y").contains("Saved") and saved_book() == previewed
  }
}

// The keys that fill in a decision from that time, and ask for its preview.
fn regrade_keys(clock: Str, pupil: Str, rank: Str) -> Text {
  "5r\r{erase}{clock}\r{pupil}\r{rank}\r\r"
}

fn handicap_keys(clock: Str, taker: Str, giver: Str, step: Int) -> Text {
  "5h\r{erase}{clock}\r{taker}\r{giver}\r{step}\r\r"
}

test "a regrade is previewed, and then is on the list without an announcement" {
  var desk = Desk.after_lesson(class_of_three(["13:00", "14:00"]))
  expect desk.press(regrade_keys("1500", "m", "15k")).contains("Mina: 20k → 15k")
    and Fs.files.is_empty()
  expect desk.press("y").contains("2027-01-04 15:00 Mina is regraded to 15k")
  expect printed_list().contains(
    "Mina, 15k v Hana Hana takes 5 stones komi 0.5 no games yet"
      + " v Jun Jun takes 5 stones komi 0.5 no streak"
  )

  screen = desk.press("2{end}a")
  expect screen.contains("0 of 8 toward 14k") and screen.contains("no promotion to announce")
  for keys in ["1", down] {
    expect desk.press(keys).contains("Counts for streak and promotion")
  }
}

test "correcting or deleting a regrade judges later games again, and leaves their slips" {
  last = game_at("15:00", jun, mina, :black, 5)
  book = class_of_three(["13:00", "14:00"]).after(:decide(regrade_at("15:00", mina, "15k")))
  var desk = Desk.after_lesson(book.after(:record(last)))
  screen = desk.press("5\r\r{erase}1501{submit}")
  expect screen.contains("Was: 2027-01-04 15:00 Mina")
    and screen.contains("Now: 2027-01-04 15:01 Mina")
  expect screen.contains("2027-01-04 15:00 Jun (B) v Mina (W), 5 stones")
  expect screen.contains("now: Ladder: even. Counts for neither streak nor promotion.")

  _ = desk.press("y")
  expect Academy(saved_book()).progress_text(jun) == "0 of 8 toward 19k"
  expect printed_list().contains("v Jun Jun takes 5 stones komi 0.5 no streak")

  expect desk.press("d").contains("Mina: 15k → 20k")
  expect desk.press("y").contains("no decisions yet")
  expect Academy(saved_book()).progress_text(mina) == "2 of 8 toward 19k"
  expect printed_list()
    .ends_with("Mina, 20k v Hana even komi 6.5 no games yet v Jun even komi 6.5 no streak")
  expect saved_book().history.slips.last() == last
}

test "a handicap can be set before any game" {
  var desk = Desk.after_lesson(class_of_three([], 2))
  (step, shown, listed) = each(
    (0, "Jun and Mina play even", "even komi 6.5"),
    (1, "Jun takes Black from Mina", "Jun takes Black komi 0.5"),
    (3, "Jun takes 3 stones from Mina", "Jun takes 3 stones komi 0.5"),
  )

  expect desk.save(handicap_keys("1300", "j", "m", step)).contains(shown)
  expect printed_list().contains("v Mina {listed} no streak")
}

test "an announced rank above a regrade is listed until the teacher withdraws it" {
  book = class_of_three(["13:00", "14:00"], 2).after(:announce(mina, lesson_time("14:30").date()))
  var desk = Desk.after_lesson(book)
  expect desk.press(regrade_keys("1500", "m", "22k"))
    .contains("19k stands, but is 6 qualifying wins short")
  expect desk.press("y2{end}").contains("0 of 2 toward 21k")
  expect printed_list().contains("Mina, 19k")
    and printed_list().contains("v Jun Mina takes 2 stones")

  _ = desk.save("w")
  expect printed_list().contains("Mina, 22k")
  expect desk.press("a").contains("no promotion to announce")
}

test "a decision that can't be made is refused with its reason, and nothing is saved" {
  book = class_of_three(["13:00"])
    .after(:record(game_at("14:00", mina, hana, :black)))
    .after(:decide(handicap_at("15:00", jun, mina, 2)))
    .after(:decide(regrade_at("15:00", mina, "15k")))
    .after(:decide(regrade_at("15:00", hana, "18k")))

  (keys, reason) = each(
    (regrade_keys("1500", "m", "14k"), "already has a decision: Mina is regraded to 15k."),
    (handicap_keys("1500", "m", "j", 1), "already has a decision: Jun takes 2 stones from Mina."),
    (handicap_keys("1600", "j", "j", 2), "A handicap needs two different pupils."),
    (handicap_keys("1600", "j", "m", 10), "Step must be a whole number from 0 to 9."),
    (regrade_keys("1600", "m", "31k"), "A rank is 30k to 1k, or 1d to 9d."),
    (regrade_keys("1600", "", "15k"), "Which pupil?"),
    ("5r{erase}2027-01-05\r\rm\r15k\r\r", "That day hasn't come yet."),
  )

  var desk = Desk.after_lesson(book)
  expect desk.press(keys).contains(reason) and desk.app.preview is none
  _ = desk.press("y")
  expect desk.app.academy.book == book and Fs.files.is_empty()
}

test "the latest decision is first, and the selected one is shown, corrected or deleted" {
  (early, late) = (handicap_at("13:00", jun, mina, 2), regrade_at("17:00", hana, "18k"))
  var desk = Desk.after_lesson(class_of_three([]).after(:decide(late)).after(:decide(early)))
  screen = desk.save("5r\r{erase}1500\rm\r15k\r겨울 캠프\r")
  expect screen.words().filter(word => word.ends_with(":00")) == ["17:00", "15:00", "13:00"]
  expect screen.contains("Reason: 겨울 캠프")
  expect desk.press(down).contains("No reason was given.")

  expect desk.save("\r{down.repeat(4)}{erase}4{submit}").contains("Jun takes 4 stones from Mina")
  expect desk.save("d").contains("Reason: 겨울 캠프")
  expect saved_book().decisions.entries
    == [Decision { ..regrade_at("15:00", mina, "15k"), reason: "겨울 캠프" }, late]
}

test "a new decision is from now, and the page's keys answer to Hangul" {
  var desk = Desk.after_lesson(class_of_three([]))
  expect desk.save("5ㄱ\r\rm\r15k\r\r").contains("2027-01-04 18:00 Mina is regraded")
  expect desk.save("ㅗ\r\rj\rm\r2\r\r").contains("2027-01-04 18:00 Jun takes 2 stones")
  expect desk.press("ㅇ").contains("Remove: 2027-01-04 18:00 Jun takes 2 stones from Mina")
}

test "a very long reason hides neither the consequences nor the table, and can all be read" {
  var desk = Desk.after_lesson(class_of_three([]))
  _ = desk.press("5r\r\rm\r15k\r")
  desk.session.send_event(:paste("won again ".repeat(250) + "at last"))
  expect desk.press("\r").contains("Add: ")
  screen = desk.press(end)
  expect screen.contains("at last") and screen.contains("Mina: 20k → 15k")

  expect desk.press("y").contains("Reason: won again")
  scrolled = desk.press("\t{end}")
  expect scrolled.contains("at last") and scrolled.contains("Mina is regraded to 15k")
}

test "the Pupils page shows the selected pupil's latest regrade" {
  book = class_of_three([])
    .after(:decide(regrade_at("16:00", mina, "17k")))
    .after(:decide(regrade_at("15:00", mina, "15k")))
    .after(:decide(handicap_at("17:00", hana, mina, 2)))

  var desk = Desk(book)
  expect not desk.press("2").contains("Regraded")
  expect desk.press(end).contains("Regraded   17k on 2027-01-04 16:00")
}

// Mina has won the eight games that earn her 19k.
fn book_with_eight_wins() -> Book {
  mina_and_bo(["09:00", "10:00", "11:00", "12:00", "13:00", "14:00", "15:00", "16:00"])
}

fn starting_rank_keys(rank: Str) -> Text { "\r\r{erase}{rank}{submit}" }

test "a withdrawal shows the whole drop to a starting rank that was lowered" {
  var desk = Desk.after_lesson(book_with_eight_wins())
  expect desk.press("2{end}a").contains("Mina: 20k → 19k")
  expect desk.press("y").contains("Saved")
  expect desk.press("w").contains("Mina: 19k → 20k")
  expect not desk.press("{escape}2{end}{starting_rank_keys("25k")}").contains("Ranks held")
  expect desk.press("y").contains("Saved")
  expect desk.press("w").contains("Mina: 19k → 25k")
}

test "a starting rank above the announced one is shown as held, and a withdrawal leaves it" {
  var desk = Desk.after_lesson(book_with_eight_wins())
  _ = desk.save("2{end}a")
  expect desk.press(starting_rank_keys("15k")).contains("Mina: 19k → 15k")
  expect desk.press("y").contains("Saved")
  screen = desk.press("w")
  expect screen.contains("Withdraw Mina's promotion to 19k") and not screen.contains("→")
}

test "a preview names what makes up for an announced rank's lost win" {
  var desk = Desk.after_lesson(book_with_eight_wins())
  _ = desk.save("2{end}a")
  expect desk.press("1d").contains("is 1 qualifying win short")
  _ = desk.press("y")
  (keys, support) = each(
    ("2{end}{starting_rank_keys("19k")}", "the starting rank"),
    ("n\r1600\rMina\rBo\r0\r6.5\rw\rb\r", "the games again"),
    ("5r\r\rMina\r19k\r\r", "a regrade"),
  )

  expect desk.press(keys).contains("Mina's announced 19k is supported by {support}")
}
