// How far a preview is from being one that the teacher can confirm.

// Nobody reads a preview this quickly, so a `y` that comes sooner was typed without seeing it.
const time_to_notice = 300ms

pub type Wait =
  // Keys can arrive faster than the screen is drawn, so an open preview may not be on it yet.
  | not_begun
  // It holds the first quiet moment with the preview on screen.
  | begun(MonotonicTime)
  | over

// At a quiet moment the preview is on screen, and every key that was pressed earlier has been
// handled. So once two are far enough apart, no `y` that came too soon is still to be read.
pub fn Wait.after(self, quiet_at: MonotonicTime) -> Wait {
  match self {
    :not_begun => :begun(quiet_at)
    :begun(first) if quiet_at - first < time_to_notice => self
    :begun(_) | :over => :over
  }
}

test "the wait ends 0.3 seconds after its first quiet moment, and no sooner" {
  first = MonotonicTime.distant_past()
  wait = Wait.not_begun.after(first).after(first + 299ms)
  expect wait == :begun(first) and wait.after(first + 300ms) == :over
}
