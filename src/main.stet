// slips FOLDER
//
// Takes a go academy's result slips, and keeps its handicap list and promotions in FOLDER.
import cli
import io
import screen_io { ScreenIo }
import terminal
import extra/term_ui as ui
import ./academy { Academy }
import ./app { App }
import ./quiet { Quiet, QuietScreenIo, QuietState }
import ./seoul_time { SeoulTime }
import ./storage { Folder }
import ./view

// Takes a go academy's result slips, and keeps its handicap list and promotions in FOLDER.
data Options { folder: cli.File }

Options is cli.Cli { folder as "FOLDER" }

// How long the program has to finish after a signal such as SIGTERM.
const time_to_stop = 5s

// The book is written only by confirming a preview, and nothing else is written but its list.
claim never uses Folder.save except [App.confirm]
claim never uses files except [files.read, Folder.lock, Folder.save, Folder.save_list]

// Takes over the terminal, runs the view until it ends, and then puts the terminal back.
fn run_on_screen(edit app: App) -> ui.Ending {
  // Once the screens are up, the handicap list too is written only by confirming a preview.
  claim never uses files except [App.confirm]

  (ending, received) = terminal.full_screen(time_to_stop, screen => with ScreenIo = screen.io() {
    // This second ScreenIo wraps the terminal's own, to which it passes every call. Only the reads
    // that ui.run makes can tell when no key is waiting.
    with Quiet = QuietState(), ScreenIo = QuietScreenIo {} {
      ui.run(edit app, (edit draft, edit provider) => with ui.View = edit provider {
        view.show(edit draft, SeoulTime.at(Clock.now()), Quiet.latest())
      })
    }
  })

  // If a signal stopped the program, it exits by that signal once main has returned.
  if received is some(signal) { Signals.exit_with_signal(signal) }
  ending
}

fn main() -> u8 {
  options = cli.read<Options>("slips") catch e { return cli.report(e) }
  var folder = Folder(options.folder.path())
  _lock = folder.lock() catch e {
    if e.reason is :busy {
      return io.report(1, "slips: that folder is open in another window")
    }

    return io.report(1, "slips: can't open the folder: {e}")
  }

  book = folder.load_book() catch e { return io.report(1, "slips: can't read the book: {e}") }

  academy = Academy(book)

  // The last run may have stopped between saving the book and saving the list.
  folder.save_list(academy) catch e {
    return io.report(1, "slips: can't write the handicap list: {e}")
  }

  var app = App(folder, academy)
  ending = run_on_screen(edit app) catch e {
    return io.report(1, "slips: can't use the terminal: {e}")
  }

  match ending {
    :quit => 0
    :interrupted => 130  // as a shell reports Ctrl-C
  }
}
