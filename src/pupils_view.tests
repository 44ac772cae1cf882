// The Pupils page and the pupil's form, by their keys.
import system { FakeDisk }
import ./book { Book }
import ./desk { Desk, down, end, erase, escape, flattened, submit, win_keys }
import ./samples {
  book_with, book_with_streak, class_of, class_of_three, hana, handicap_at, mina, mina_and_bo,
  regrade_at,
}
import ./storage { saved_book }

with Fs, Disk, FileInfo, FileControl = FakeDisk.new()

// Enrolling and editing

test "a pupil is saved only when the preview is confirmed" {
  var desk = Desk(Book.new())
  expect desk.press("n김 서연\r17급\r\r\r\r").contains("Enroll 김 서연, starting at 17k")
  expect Fs.files.is_empty()
  expect desk.press(each("y", "ㅛ")).contains("0 of 8 toward 16k")
  expect saved_book().name(0) == "김 서연"
}

test "a name can't be just spaces, and loses its extra ones" {
  var desk = Desk(Book.new())
  expect desk.press("n   \r20k\r\r").contains("A pupil needs a name that can be printed.")
  expect desk.press("{erase}  Kim   Min {submit}")
    .contains("Enroll Kim Min, starting at 20k, attending")
  expect desk.press("y").contains("Saved") and saved_book().name(0) == "Kim Min"
}

test "a pupil who leaves comes off the handicap list" {
  var desk = Desk(book_with([]))
  expect desk.save("2{down}\r\r\rh\r").contains("has left")
  expect not Fs.files["handicaps.txt"].contains("Mina")
}

// Ranks and promotions

test "the Pupils page shows the selected pupil's latest regrade" {
  book = class_of_three([])
    .after(:decide(regrade_at("16:00", mina, "17k")))
    .after(:decide(regrade_at("15:00", mina, "15k")))
    .after(:decide(handicap_at("17:00", hana, mina, 2)))

  var desk = Desk(book)
  expect not desk.press("2").contains("Regraded")
  expect desk.press(end).contains("Regraded   17k on 2027-01-04 16:00")
}

test "two promotions are announced one at a time, and a withdrawn one is ready again" {
  var desk = Desk.after_lesson(mina_and_bo(["13:00", "14:00"], 1))
  expect flattened(desk.press("2{end}"))
    .contains("Mina 20k 0 of 1 toward 17k 19k is ready to announce")
  expect desk.press("a").contains("Mina: 20k → 19k")
  expect desk.press("y").contains("18k is ready to announce")
  expect desk.press("a").contains("Mina: 19k → 18k")
  expect desk.press("y").contains("Saved")
  expect desk.press("a").contains("This pupil has no promotion to announce.")
  expect desk.press("w").contains("Mina: 18k → 19k")
  expect desk.press("y").contains("18k is ready to announce")
}

test "a pupil who has earned 9d is at the top rank, even before it's announced" {
  var desk = Desk.after_lesson(class_of([("Mina", "8d"), ("Bo", "8d")], [], 1))
  first = desk.press(win_keys("13:00"))
  expect first.contains("Mina: 0 of 1 toward 9d → top rank")
  expect first.contains("Mina earns 9d on 2027-01-04 13:00")
  expect desk.press("y").contains("Saved")

  second = desk.press(win_keys("14:00"))
  expect second.contains("Ladder: even. Counts for streak, not promotion.")
  expect not second.contains("Promotions")
  expect desk.press("y").contains("Saved")
  expect flattened(desk.press("2")).contains("Mina 8d top rank 9d is ready to announce")
}

test "an announced promotion survives a deleted slip, until the teacher withdraws it" {
  var desk = Desk(book_with_streak())
  expect desk.press("2a").contains("no promotion to announce")
  expect desk.press(down).contains("19k is ready to announce")
  expect desk.save("a").contains("Announced  19k on 2026-12-20")

  expect desk.press("1d").contains("announced 19k stands")
  expect desk.press("y2").contains("stands, 1 win short")
  expect Fs.files["handicaps.txt"].contains("Mina, 19k")

  expect desk.save("w").contains("Announced  nothing yet")
  expect Fs.files["handicaps.txt"].contains("Mina, 20k")
}

// Mina has won the eight games that earn her 19k.
fn book_with_eight_wins() -> Book {
  mina_and_bo(["09:00", "10:00", "11:00", "12:00", "13:00", "14:00", "15:00", "16:00"])
}

fn starting_rank_keys(rank: Str) -> Text { "\r\r{erase}{rank}{submit}" }

test "a withdrawal shows the whole drop to a starting rank that was lowered" {
  var desk = Desk.after_lesson(book_with_eight_wins())
  expect desk.press("2{end}a").contains("Mina: 20k → 19k")
  expect desk.press("y").contains("Saved")
  expect desk.press("w").contains("Mina: 19k → 20k")
  expect not desk.press("{escape}2{end}{starting_rank_keys("25k")}").contains("Ranks held")
  expect desk.press("y").contains("Saved")
  expect desk.press("w").contains("Mina: 19k → 25k")
}

test "a starting rank above the announced one is shown as held, and a withdrawal leaves it" {
  var desk = Desk.after_lesson(book_with_eight_wins())
  _ = desk.save("2{end}a")
  expect desk.press(starting_rank_keys("15k")).contains("Mina: 19k → 15k")
  expect desk.press("y").contains("Saved")
  screen = desk.press("w")
  expect screen.contains("Withdraw Mina's promotion to 19k") and not screen.contains("→")
}

test "a preview names what makes up for an announced rank's lost win" {
  var desk = Desk.after_lesson(book_with_eight_wins())
  _ = desk.save("2{end}a")
  expect desk.press("1d").contains("is 1 qualifying win short")
  _ = desk.press("y")
  (keys, support) = each(
    ("2{end}{starting_rank_keys("19k")}", "the starting rank"),
    (win_keys("16:00"), "the games again"),
    ("5r\r\rMina\r19k\r\r", "a regrade"),
  )

  expect desk.press(keys).contains("Mina's announced 19k is supported by {support}")
}
