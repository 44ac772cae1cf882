// The teacher's desk, at which tests type into the whole interface with no terminal. The academy's
// folder is the top of the test's own FakeDisk.
import io
import extra/term_ui as ui
import ./academy { Academy }
import ./app { App }
import ./book { Book }
import ./samples { december, lesson_time }
import ./seoul_time { SeoulTime }
import ./storage { Folder }
import ./view { time_between_looks }

pub const escape = "\x1b"
pub const up = "\x1b[A"
pub const down = "\x1b[B"
pub const end = "\x1b[F"
pub const left = "\x1b[D"
pub const submit = "\x13"
pub const erase = "\x15"
pub const backspace = "\x7f"

// From the Slips page, these keys preview Mina's even win over Bo at that time in the lesson.
pub fn win_keys(clock: Str) -> Text { "n{erase}2027-01-04\r{clock}\rMina\rBo\r0\r6.5\rw\rb\r" }

pub type Desk {
  pub app: App,
  pub session: ui.Session,
  now: SeoulTime = december(20),
  clock: MonotonicTime = MonotonicTime.distant_past(),
}

// It's 20 December 2026, and the folder is empty.
pub fn Desk.new(take book: Book) -> Desk { Desk.in_folder(Folder("."), Academy(book)) }

// It's the evening after the lesson, and the folder is empty.
pub fn Desk.after_lesson(take book: Book) -> Desk {
  Desk { ..Desk(book), now: lesson_time("18:00") }
}

// Starts with the book and its list already in the folder.
pub fn Desk.saved(take book: Book) -> Desk {
  var folder = Folder(".")
  academy = Academy(book)
  expect folder.save(academy) == :saved
  Desk.in_folder(folder, academy)
}

fn Desk.in_folder(take folder: Folder, take academy: Academy) -> Desk {
  Desk { app: App(folder, academy), session: ui.Session.new((80, 24)) }
}

// Presses these keys all at once, and returns the screen once the teacher has had a second to look.
// An Esc among them is a key of its own, and never Alt.
pub fn Desk.press(edit self, keys: Str) -> Text {
  @session.send_keys(keys, uses_alt: false)
  _ = @screen()
  @wait(1s)
  @screen()
}

// No key is pressed for this long, from just after the screen was drawn.
pub fn Desk.wait(edit self, time: Duration) {
  for step in [time_between_looks, time - time_between_looks] {
    @session.advance(step)
    @clock += step
    _ = @render(@clock)
  }
}

// Presses the keys that open a preview, and then confirms it.
pub fn Desk.save(edit self, keys: Str) -> Text {
  _ = @press(keys)
  @press("y")
}

pub fn Desk.screen(edit self) -> Text { @render(none) }

fn Desk.render(edit self, quiet_at: MonotonicTime?) -> Text {
  @session
    .render((edit provider) => with ui.View = edit provider {
      view.show(edit @app, @now, quiet_at)
    })
    .text()
}

// Puts a screen or a list on one line, without its borders, and with one space between words.
pub fn flattened(text: Str) -> Text { text.replace("│", " ").words().list().join(" ") }

pub fn printed_list() -> Text { flattened(io.read_text("handicaps.txt")) }
