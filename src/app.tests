// Confirming a preview, by the keys: what's saved, and what the teacher is told if that fails.
import io
import system { FakeDisk }
import ./book { Book }
import ./desk { Desk, down, submit }
import ./handicap_list
import ./samples { book_with_streak }
import ./storage { saved_book }

with Fs, Disk, FileInfo, FileControl = FakeDisk.new()

test "whatever is pressed, the book changes only to what was previewed" (choices: List<u8>) {
  var desk = Desk.saved(book_with_streak())
  _ = desk.press("")
  for choice in choices.first_items(60) {
    (book, previewed) = (desk.app.academy.book, desk.app.proposal?.preview.outcome.book)
    events = desk.session.active_events()
    desk.session.send_event(events[choice % events.size])
    _ = desk.press("")
    expect desk.app.academy.book == book or desk.app.academy.book == previewed
    expect saved_book() == desk.app.academy.book
  }
}

// Each of these opens, leaves or answers a preview.
table Gesture  | keys: Str {
  delete       | "1d"
  correct      | "1\r\x13"
  announce     | "2a"
  withdraw     | "2w"
  enroll       | "2nHana\r5k\x13"
  renumber     | "4\r0\x13"
  regrade      | "5r\r\rj\r5k\x13"
  set_handicap | "5h\r\rj\rmina\r3\x13"
  undecide     | "5d"
  go_back      | "\x1b"
  save         | "y"
}

test "however keys are bunched, only the preview on screen is saved" (bursts: List<List<Gesture>>) {
  var desk = Desk(book_with_streak())
  var screen = desk.press("2{down}")
  for burst in bursts.first_items(10) {
    (book, shown) = (desk.app.academy.book, desk.app.proposal?.preview.outcome.book)
    expect (shown is not none) == screen.contains("Preview: nothing is saved yet")
    screen = desk.press(burst.first_items(4).map(gesture => gesture.keys).join(""))
    if burst.first() == some(:save) and shown is not none {
      expect desk.app.academy.book == shown
    } else {
      expect desk.app.academy.book == book or desk.app.academy.book == shown
    }
  }
}

test "a save that fails changes nothing, and can be tried again" {
  var desk = Desk(Book.new())
  Fs.free_bytes = 0
  expect desk.save("nMina\r20k{submit}").contains("Couldn't save")
  expect desk.app.academy.book == Book.new()
  Fs.free_bytes = 1_000_000
  expect desk.press("y").contains("Saved")
}

test "if only the list can't be written, the change is kept and the teacher is told" {
  var desk = Desk(book_with_streak())
  io.make_folders("handicaps.txt")
  expect desk.save("d").contains("the handicap list is out of date")
  expect desk.app.academy.book.history.slips.size == 2
  expect saved_book() == desk.app.academy.book
}

test "a book that was replaced isn't reported as unsaved" {
  var desk = Desk(book_with_streak())
  Fs.syncs_before_failure = 1  // The new file is synced and renamed, and then its folder fails.
  screen = desk.save("d")
  expect saved_book().history.slips.size == 2
  expect not screen.contains("nothing is saved yet") and screen.contains("Saved, but")
}

test "whichever step of a save fails, the screens agree with the folder" {
  var desk = Desk.saved(book_with_streak())
  old_list = io.read_text("handicaps.txt")
  Fs.failing_calls = [each(0..60)]
  screen = desk.save("d")
  Fs.failing_calls = []

  (book, list) = (saved_book(), io.read_text("handicaps.txt"))
  expect book == desk.app.academy.book
  expect screen.contains("Couldn't save") == (book == book_with_streak())
  is_current = list == handicap_list.render(Academy(book))
  expect is_current or (list == old_list and screen.contains("list is out of date"))
}
