import sim
import tasks

// A terminal on which no key is ever pressed, and which is away for a minute after Ctrl-Z.
type Untouched {}

Untouched is ScreenIo {
  forward size, palette, is_full_screen, hold, release, draw, write, wait_for_resize

  fn read(self, _max_bytes: Size) -> ScreenIo.read {
    _ = tasks.sleep(10ms)
    :timed_out
  }

  fn suspend(self) -> ScreenIo.suspend {
    _ = tasks.sleep(1m)
    :resumed
  }
}

test "time spent suspended isn't time on screen" {
  sim.set_max_delay(0ms)
  with ScreenIo = Untouched {}, Quiet = QuietState(), ScreenIo = QuietScreenIo {} {
    _ = ScreenIo.read(1)
    before = Quiet.latest() else panic("no key was waiting")
    _ = ScreenIo.suspend()
    _ = ScreenIo.read(1)
    expect Quiet.latest() == before + 10ms
  }
}
