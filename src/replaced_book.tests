// Saving after the book, or its whole folder, has been replaced while the program is open.
import io
import json
import tasks
import server/scenarios {
  HostProcess, main_host, read_file, remove_file, set_disk_fault, write_file,
}
import ./book { Book }
import ./desk { win_keys }
import ./machine { book_path, folder_has, list_path, press, put_book, screen, start, start_with }
import ./main { on_machine }
import ./pupil { Profile }
import ./samples { bo, game_at, lesson_time, mina, mina_and_bo }

const book_changed = "The book has changed on disk, so nothing was saved. Quit and start again."

fn preview_win(program: HostProcess, clock: Str) { press(program, win_keys(clock), "y save") }

fn save_win(program: HostProcess, clock: Str) {
  preview_win(program, clock)
  press(program, "y", "Saved")
}

fn expect_refusal(program: HostProcess) {
  (book, list) = (read_file(book_path), read_file(list_path))
  program.type_text("y")
  _ = tasks.sleep(1s)
  expect read_file(book_path) == book and read_file(list_path) == list
  expect screen(program).contains(book_changed)
}

// The lock stays with the folder that was renamed, so a second window can open the copy.
fn swap_folder_for_a_copy() {
  book = read_file(book_path) else panic("there's no book")
  main_host().run_function(() => io.rename("academy", "renamed") catch e { panic("{e}") })
  write_file(book_path, book)
}

test "a backup that's put back while the program is open isn't overwritten" with scenarios {
  is_during_preview = each(false, true)
  backup =
    mina_and_bo(["13:00", "14:00", "15:00"], 3).after(:announce(mina, lesson_time("15:30").date()))
  on_machine(() => {
    first = start_with(mina_and_bo(["13:00"], 3))
    if is_during_preview { preview_win(first, "16:00") }
    put_book(backup)
    if not is_during_preview { preview_win(first, "16:00") }
    expect_refusal(first)
    expect_refusal(first)
    first.type_text("\x03")
    expect first.wait_for_exit(5s) == 130

    save_win(start(), "16:00")
    expect folder_has(backup.after(:record(game_at("16:00", mina, bo, :black))))
  })
}

test "a book that's moved into a newly opened folder isn't overwritten" with scenarios {
  on_machine(() => {
    program = start()
    put_book(mina_and_bo(["13:00"]))
    press(program, "nJun\r20k\r\r", "y save")
    expect_refusal(program)
  })
}

test "an added line break is a change, and the same preview saves once it's gone" with scenarios {
  opened = mina_and_bo(["13:00"])
  on_machine(() => {
    program = start_with(opened)
    write_file(book_path, json.encode(opened) + "\n")
    preview_win(program, "14:00")
    expect_refusal(program)
    expect screen(program).contains("Preview: nothing is saved yet")

    put_book(opened)
    press(program, "y", "Saved")
    expect folder_has(mina_and_bo(["13:00", "14:00"]))
  })
}

test "an identical copy, the window's own save and a missing book aren't changes" with scenarios {
  on_machine(() => {
    program = start_with(mina_and_bo(["13:00"]))
    remove_file(book_path)
    put_book(mina_and_bo(["13:00"]))
    save_win(program, "14:00")
    save_win(program, "15:00")
    remove_file(book_path)
    save_win(program, "16:00")
    expect folder_has(mina_and_bo(["13:00", "14:00", "15:00", "16:00"]))
  })
}

test "a book that's replaced or removed while the new one is being synced is noticed"
    with scenarios {
  is_removed = each(false, true)
  on_machine(() => {
    program = start_with(mina_and_bo(["13:00"]))
    preview_win(program, "16:00")
    set_disk_fault(:slow(200ms))
    program.type_text("y")
    _ = tasks.sleep(100ms)
    if is_removed { remove_file(book_path) } else { put_book(mina_and_bo(["14:00"])) }

    _ = tasks.sleep(2s)
    expect folder_has(mina_and_bo(if is_removed { ["13:00", "16:00"] } else { ["14:00"] }))
    expect screen(program).contains(if is_removed { "Saved" } else { book_changed })
  })
}

test "a window whose folder was swapped doesn't save over another window's slip" with scenarios {
  on_machine(() => {
    first = start_with(mina_and_bo(["13:00"]))
    swap_folder_for_a_copy()
    save_win(start(), "16:00")
    preview_win(first, "17:00")
    expect_refusal(first)
    expect folder_has(mina_and_bo(["13:00", "16:00"]))
  })
}

test "of two windows that save at once, one is refused" with scenarios {
  on_machine(() => {
    first = start_with(mina_and_bo(["13:00"]))
    swap_folder_for_a_copy()
    second = start()
    preview_win(first, "16:00")
    preview_win(second, "17:00")
    set_disk_fault(:slow(200ms))
    first.type_text("y")
    second.type_text("y")
    _ = tasks.sleep(3s)
    (saver, clock, other) = if screen(first).contains("Saved") {
      (first, "16:00", second)
    } else {
      (second, "17:00", first)
    }

    expect screen(saver).contains("Saved") and screen(other).contains(book_changed)
    expect folder_has(mina_and_bo(["13:00", clock]))
  })
}

type Window = Int where 0 <= it <= 1
type SyncsLeft = Int where 0 <= it <= 3

type FolderEvent =
  // The disk fails after this many syncs, if there's a number.
  | save(Window, SyncsLeft?)
  // The file gets one of the texts that it has had, or one that it hasn't.
  | put_back(u8)
  | remove

fn confirm(program: HostProcess, syncs_left: SyncsLeft?) {
  if syncs_left is some(count) {
    set_disk_fault(:error_after(count), optional: true, checks_next_run: false)
  }

  program.type_text("y")
  _ = tasks.sleep(1s)
  set_disk_fault(:ok)
}

// Closes the preview and its form, if they're open.
fn discard(program: HostProcess) {
  for _ in 0..2 {
    program.type_text("\x1b")
    _ = tasks.sleep(100ms)
  }
}

test "a save is refused just when the folder has a book that its window doesn't know" (
  events: List<FolderEvent>,
) with scenarios {
  on_machine(() => {
    opened = mina_and_bo(["13:00"])
    first = start_with(opened)
    swap_folder_for_a_copy()
    windows = [first, start()]
    var known = [opened, opened]
    var texts: List<Text> = [json.encode(opened), json.encode(Book.new()), "", "shopping list"]
    for number, event in events.first_items(8) {
      match event {
        :put_back(at) => write_file(book_path, texts[at % texts.size])
        :remove => remove_file(book_path)
        :save(window, syncs_left) => {
          (program, profile) = (windows[window], Profile { name: "P{number}", starting_rank: 10 })
          press(program, "2n{profile.name}\r20k\r\r", "y save")
          if read_file(book_path) is some(found) and found != json.encode(known[window]) {
            expect_refusal(program)
          } else {
            previewed = known[window].after(:enroll(profile))
            confirm(program, syncs_left)
            is_saved = folder_has(previewed)
            expect is_saved == (syncs_left != 0)
            expect screen(program).contains(if is_saved { "Saved" } else { "Couldn't save" })
            if is_saved { known[window] = previewed }
            texts.push(json.encode(previewed))
          }

          discard(program)
        }
      }
    }
  })
}
