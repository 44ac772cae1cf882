// Helpers for the tests that run the real main on a simulated machine, inside `main.on_machine`.
import json
import extra/tui
import server/scenarios { HostProcess, becomes_true, read_file, start_command, write_file }
import ./book { Book }

pub const book_path = "academy/book.json"
pub const list_path = "academy/handicaps.txt"

pub fn put_book(book: Book) { write_file(book_path, json.encode(book)) }

pub fn folder_has(book: Book) -> Bool { read_file(book_path) == json.encode(book) }

pub fn start() -> HostProcess {
  program = start_command("academy", has_terminal: true)
  expect becomes_true(5s, () => screen(program).contains("Go academy"))
  program
}

pub fn start_with(book: Book) -> HostProcess {
  put_book(book)
  start()
}

pub fn screen(program: HostProcess) -> Text {
  var pane = tui.Pane.new(80, 24, 0)
  _ = pane.push(program.terminal_output().bytes)
  pane.frame(0).text()
}

pub fn press(program: HostProcess, keys: Str, expected: Str) {
  program.type_text(keys)
  expect becomes_true(5s, () => screen(program).contains(expected))
}
