// These tests type into the whole interface, with no terminal.
import system { FakeDisk }
import ./academy { Academy }
import ./book { Book }
import ./samples { book_with }
import ./storage

with Fs, Disk, FileInfo, FileControl = FakeDisk.new()

const escape = "\x1b"
const down = "\x1b[B"
const submit = "\x13"
const erase = "\x15"

type Desk { app: App, session: ui.Session }

fn Desk.new(take book: Book) -> Desk {
  Desk { app: App(".", Academy(book)), session: ui.Session.new((80, 24)) }
}

// Returns the screen after these keys.
fn Desk.press(edit self, keys: Str) -> Text {
  @session.send_keys(keys, uses_alt: false)
  @session.render((edit provider) => with ui.View = edit provider { show(edit @app) }).text()
}

test "a pupil is saved only when the preview is confirmed" {
  var desk = Desk(Book.new())
  expect desk.press("n김 서연\r17급\r\r\r\r").contains("Enroll 김 서연, starting at 17k")
  expect Fs.files.is_empty()
  expect desk.press(each("y", "ㅛ")).contains("0 of 8 toward 16k")
  expect storage.load_book(".").name(0) == "김 서연"
}

test "Esc goes back to the form, and then discards it" {
  var desk = Desk(Book.new())
  expect desk.press("nMina\r20k{submit}{escape}").contains("20k")
  expect desk.press(escape).contains("Nobody is enrolled") and Fs.files.is_empty()
}

test "a mistake takes the cursor to its field" {
  var desk = Desk(book_with([]))
  expect desk.press("njun\r40k\r\r").contains("A rank is 30k to 1k")
  expect desk.session.focused_name() == "starting_rank"
  expect desk.press("{erase}4k{submit}").contains("Another pupil has that name")
}

test "a pupil who leaves comes off the handicap list" {
  var desk = Desk(book_with([]))
  expect desk.press("{down}\r\r\rh\ry").contains("has left")
  expect not Fs.files["handicaps.txt"].contains("Mina")
}

test "a save that fails changes nothing, and can be tried again" {
  var desk = Desk(Book.new())
  Fs.free_bytes = 0
  expect desk.press("nMina\r20k{submit}y").contains("Couldn't save")
  expect desk.app.academy.book == Book.new()
  Fs.free_bytes = 1_000_000
  expect desk.press("y").contains("Saved")
}
