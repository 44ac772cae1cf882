// Finds the quiet moments, when the program has caught up with the teacher. A timer can't, since it
// runs on while a preview is worked out, a book is saved or the terminal is slow to take a frame,
// and a key doesn't say when it was pressed.
import screen_io { ScreenIo }

// QuietScreenIo notes the moments and the view asks for them, so the two share them through a port.
pub shared port Quiet = QuietState { latest, note, leave_out }

pub type QuietState { at: MonotonicTime? = none, suspended: Duration = 0s }

pub fn QuietState.new() -> QuietState { QuietState {} }

// Returns the latest moment at which the terminal had been given the effect of every key, and no
// other was waiting. It's none if there hasn't been one since the last key.
fn QuietState.latest(self) -> MonotonicTime? { @at }

fn QuietState.note(edit self, at: MonotonicTime?) { @at = at.map(moment => moment - @suspended) }

// Nothing is on screen after Ctrl-Z, so the clock of these moments stands still.
fn QuietState.leave_out(edit self, suspended: Duration) { @suspended += suspended }

// Goes between the interface and the terminal. The interface asks for keys only once its frame has
// been drawn, so a read that finds none began at a quiet moment.
pub data QuietScreenIo {}

pub QuietScreenIo is ScreenIo {
  forward size, palette, is_full_screen, hold, release, draw, write, wait_for_resize

  fn read(self, max_bytes: Size) -> ScreenIo.read {
    asked = Clock.monotonic()
    answer = ScreenIo.read(max_bytes)
    if answer is :timed_out { Quiet.note(asked) }
    if answer is :bytes(_) { Quiet.note(none) }
    answer
  }

  fn suspend(self) -> ScreenIo.suspend {
    left = Clock.monotonic()
    answer = ScreenIo.suspend()
    Quiet.leave_out(Clock.monotonic() - left)
    answer
  }
}
