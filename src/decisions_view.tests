// The Decisions page and its two forms, by their keys.
import system { FakeDisk }
import ./academy { Academy }
import ./decision { Decision }
import ./desk { Desk, down, end, erase, flattened, printed_list, submit }
import ./pupil { Profile }
import ./samples {
  class_of_three, game_at, hana, handicap_at, jun, lesson_time, mina, mina_and_bo, regrade_at,
}
import ./storage { saved_book }

with Fs, Disk, FileInfo, FileControl = FakeDisk.new()

// The keys that fill in a decision from that time, and ask for its preview.
fn regrade_keys(clock: Str, pupil: Str, rank: Str) -> Text {
  "5r\r{erase}{clock}\r{pupil}\r{rank}\r\r"
}

fn handicap_keys(clock: Str, taker: Str, giver: Str, step: Int) -> Text {
  "5h\r{erase}{clock}\r{taker}\r{giver}\r{step}\r\r"
}

test "a regrade is previewed, and then is on the list without an announcement" {
  var desk = Desk.after_lesson(class_of_three(["13:00", "14:00"]))
  expect desk.press(regrade_keys("1500", "m", "15k")).contains("Mina: 20k → 15k")
    and Fs.files.is_empty()
  expect desk.press("y").contains("2027-01-04 15:00 Mina is regraded to 15k")
  expect printed_list().contains(
    "Mina, 15k v Hana Hana takes 5 stones komi 0.5 no games yet"
      + " v Jun Jun takes 5 stones komi 0.5 no streak"
  )

  screen = desk.press("2{end}a")
  expect screen.contains("0 of 8 toward 14k") and screen.contains("no promotion to announce")
  for keys in ["1", down] {
    expect desk.press(keys).contains("Counts for streak and promotion")
  }
}

test "a pupil who has left is regraded by their full name, and stays off the list" {
  gone = Profile { name: "Mina", starting_rank: 10, is_attending: false }
  var desk = Desk.after_lesson(mina_and_bo(["13:00"]).after(:amend(mina, gone)))
  expect desk.press(regrade_keys("1500", "Mi", "15k")).contains("No pupil is called Mi.")
  expect desk.app.notice?.text == "No pupil is called Mi."

  screen = desk.press("{erase}Mina{submit}")
  expect screen.contains("Mina: 20k → 15k")
  expect screen.contains("Mina and Bo: even → Bo takes 5 stones")
  expect flattened(desk.press("y2")).contains("Bo 20k 0 of 8 toward 19k Mina 15k has left")
  expect printed_list() == "HANDICAP LIST Includes games up to 2027-01-04 13:00 Bo, 20k"
}

test "a handicap can be set before any game" {
  var desk = Desk.after_lesson(class_of_three([], 2))
  (step, shown, listed) = each(
    (0, "Jun and Mina play even", "even komi 6.5"),
    (1, "Jun takes Black from Mina", "Jun takes Black komi 0.5"),
    (3, "Jun takes 3 stones from Mina", "Jun takes 3 stones komi 0.5"),
  )

  expect desk.save(handicap_keys("1300", "j", "m", step)).contains(shown)
  expect printed_list().contains("v Mina {listed} no streak")
}

test "a new decision is from now, and the page's keys answer to Hangul" {
  var desk = Desk.after_lesson(class_of_three([]))
  expect desk.save("5ㄱ\r\rm\r15k\r\r").contains("2027-01-04 18:00 Mina is regraded")
  expect desk.save("ㅗ\r\rj\rm\r2\r\r").contains("2027-01-04 18:00 Jun takes 2 stones")
  expect desk.press("ㅇ").contains("Remove: 2027-01-04 18:00 Jun takes 2 stones from Mina")
}

test "a decision that can't be made is refused with its reason, and nothing is saved" {
  book = class_of_three(["13:00"])
    .after(:record(game_at("14:00", mina, hana, :black)))
    .after(:decide(handicap_at("15:00", jun, mina, 2)))
    .after(:decide(regrade_at("15:00", mina, "15k")))
    .after(:decide(regrade_at("15:00", hana, "18k")))

  (keys, reason) = each(
    (regrade_keys("1500", "m", "14k"), "already has a decision: Mina is regraded to 15k."),
    (handicap_keys("1500", "m", "j", 1), "already has a decision: Jun takes 2 stones from Mina."),
    (handicap_keys("1600", "j", "j", 2), "A handicap needs two different pupils."),
    (handicap_keys("1600", "j", "m", 10), "Step must be a whole number from 0 to 9."),
    (regrade_keys("1600", "m", "31k"), "A rank is 30k to 1k, or 1d to 9d."),
    (regrade_keys("1600", "", "15k"), "Which pupil?"),
    ("5r{erase}2027-01-05\r\rm\r15k\r\r", "That day hasn't come yet."),
  )

  var desk = Desk.after_lesson(book)
  expect desk.press(keys).contains(reason) and desk.app.proposal is none
  _ = desk.press("y")
  expect desk.app.academy.book == book and Fs.files.is_empty()
}

test "the latest decision is first, and the selected one is shown, corrected or deleted" {
  (early, late) = (handicap_at("13:00", jun, mina, 2), regrade_at("17:00", hana, "18k"))
  var desk = Desk.after_lesson(class_of_three([]).after(:decide(late)).after(:decide(early)))
  screen = desk.save("5r\r{erase}1500\rm\r15k\r겨울 캠프\r")
  expect screen.words().filter(word => word.ends_with(":00")) == ["17:00", "15:00", "13:00"]
  expect screen.contains("Reason: 겨울 캠프")
  expect desk.press(down).contains("No reason was given.")

  expect desk.save("\r{down.repeat(4)}{erase}4{submit}").contains("Jun takes 4 stones from Mina")
  expect desk.save("d").contains("Reason: 겨울 캠프")
  expect saved_book().decisions.entries
    == [Decision { ..regrade_at("15:00", mina, "15k"), reason: "겨울 캠프" }, late]
}

test "correcting or deleting a regrade judges later games again, and leaves their slips" {
  last = game_at("15:00", jun, mina, :black, 5)
  book = class_of_three(["13:00", "14:00"]).after(:decide(regrade_at("15:00", mina, "15k")))
  var desk = Desk.after_lesson(book.after(:record(last)))
  screen = desk.press("5\r\r{erase}1501{submit}")
  expect screen.contains("Was: 2027-01-04 15:00 Mina")
    and screen.contains("Now: 2027-01-04 15:01 Mina")
  expect screen.contains("2027-01-04 15:00 Jun (B) v Mina (W), 5 stones")
  expect screen.contains("now: Ladder: even. Counts for neither streak nor promotion.")

  _ = desk.press("y")
  expect Academy(saved_book()).progress_text(jun) == "0 of 8 toward 19k"
  expect printed_list().contains("v Jun Jun takes 5 stones komi 0.5 no streak")

  expect desk.press("d").contains("Mina: 15k → 20k")
  expect desk.press("y").contains("no decisions yet")
  expect Academy(saved_book()).progress_text(mina) == "2 of 8 toward 19k"
  expect printed_list()
    .ends_with("Mina, 20k v Hana even komi 6.5 no games yet v Jun even komi 6.5 no streak")
  expect saved_book().history.slips.last() == last
}

test "an announced rank above a regrade is listed until the teacher withdraws it" {
  book = class_of_three(["13:00", "14:00"], 2).after(:announce(mina, lesson_time("14:30").date()))
  var desk = Desk.after_lesson(book)
  expect desk.press(regrade_keys("1500", "m", "22k"))
    .contains("19k stands, but is 6 qualifying wins short")
  expect desk.press("y2{end}").contains("0 of 2 toward 21k")
  expect printed_list().contains("Mina, 19k")
    and printed_list().contains("v Jun Mina takes 2 stones")

  _ = desk.save("w")
  expect printed_list().contains("Mina, 22k")
  expect desk.press("a").contains("no promotion to announce")
}

test "a very long reason hides neither the consequences nor the table, and can all be read" {
  var desk = Desk.after_lesson(class_of_three([]))
  _ = desk.press("5r\r\rm\r15k\r")
  desk.session.send_event(:paste("won again ".repeat(250) + "at last"))
  expect desk.press("\r").contains("Add: ")
  screen = desk.press(end)
  expect screen.contains("at last") and screen.contains("Mina: 20k → 15k")

  expect desk.press("y").contains("Reason: won again")
  scrolled = desk.press("\t{end}")
  expect scrolled.contains("at last") and scrolled.contains("Mina is regraded to 15k")
}
