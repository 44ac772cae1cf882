// These tests run the real main on a simulated machine.
import json
import tasks
import extra/tui
import server/scenarios {
  HostProcess, becomes_true, main_host, read_file, remove_file, run_command, set_disk_fault,
  start_command, write_file,
}
import ./book { Book }
import ./handicap_list
import ./pupil { Profile }
import ./samples { bo, book_with_streak, game_at, lesson_time, mina, mina_and_bo }

fn screen(program: HostProcess) -> Text {
  var pane = tui.Pane.new(80, 24, 0)
  _ = pane.push(program.terminal_output().bytes)
  pane.frame(0).text()
}

fn press(program: HostProcess, keys: Str, expected: Str) {
  program.type_text(keys)
  expect becomes_true(5s, () => screen(program).contains(expected))
}

fn start() -> HostProcess {
  program = start_command("academy", has_terminal: true)
  expect becomes_true(5s, () => screen(program).contains("Go academy"))
  program
}

test "a confirmed change outlasts a kill, and one that was only previewed doesn't" with scenarios {
  scenarios.run(main, autostart: false, () => {
    first = start()
    press(first, "nMina\r20k\r\r", "y save")
    press(first, "y", "Saved")
    press(first, "nJun\r20k\r\r", "Enroll Jun")
    first.signal(:kill)
    _ = first.wait_for_exit(5s)
    write_file("academy/handicaps.txt", "stale")

    second = start()
    list = read_file("academy/handicaps.txt") else panic("there's no list")
    expect list.contains("Mina, 20k") and not list.contains("Jun")
    second.type_text("q")
    expect second.wait_for_exit(5s) == 0
  })
}

test "a second teacher can't open a folder that's in use" with scenarios {
  scenarios.run(main, autostart: false, () => {
    first = start()
    second = run_command("academy")
    expect second.exit_code == 1 and second.stderr.contains("open in another window")
    first.type_text("\x03")
    expect first.wait_for_exit(5s) == 130
  })
}

test "a book that can't be read is left alone" with scenarios {
  scenarios.run(main, autostart: false, () => {
    write_file("academy/book.json", "shopping list")
    result = run_command("academy")
    expect result.exit_code == 1 and result.stderr.contains("can't read the book")
    expect read_file("academy/book.json") == "shopping list"
  })
}

test "it says so if there's no terminal" with scenarios {
  scenarios.run(main, autostart: false, () => {
    result = run_command("academy")
    expect result.exit_code == 1 and result.stderr.contains("can't use the terminal")
  })
}

test "a name that's typed on the Slips page doesn't delete a slip unseen" with scenarios {
  scenarios.run(main, autostart: false, () => {
    book = json.encode(book_with_streak())
    write_file("academy/book.json", book)
    program = start()
    program.type_text("Judy")
    _ = tasks.sleep(1s)
    expect read_file("academy/book.json") == book
    expect screen(program).contains("Remove: ")
  })
}

fn list_for(book: Book) -> Text { handicap_list.render(Academy(book)) }

test "if the book has gone missing, its handicap list isn't wiped" with scenarios {
  scenarios.run(main, autostart: false, () => {
    write_file("academy/handicaps.txt", list_for(book_with_streak()))
    result = run_command("academy")
    expect read_file("academy/handicaps.txt") == list_for(book_with_streak())
    expect result.exit_code == 1 and result.stderr.contains("book.json is missing")
  })
}

test "whatever is in the folder, starting replaces only what its book can rebuild" with scenarios {
  (good_book, blank_list) = (json.encode(book_with_streak()), list_for(Book.new()))
  books: List<Text?> = [none, some(""), some("\{}"), some(good_book)]
  lists: List<Text?> = [none, some(blank_list), some(list_for(book_with_streak())), some("by hand")]
  (book, list) = (each(books), each(lists))
  scenarios.run(main, autostart: false, () => {
    if book is some(text) { write_file("academy/book.json", text) }
    if list is some(text) { write_file("academy/handicaps.txt", text) }

    // With no terminal, it stops as soon as it has opened the folder.
    has_opened = run_command("academy").stderr.contains("can't use the terminal")
    is_new = book is none and (list is none or list == blank_list)
    expect has_opened == (book == good_book or is_new)
    expect read_file("academy/book.json") == book
    if has_opened {
      expect read_file("academy/handicaps.txt")
        == if is_new { blank_list } else { list_for(book_with_streak()) }
    } else {
      expect read_file("academy/handicaps.txt") == list
    }
  })
}

test "Alt with an editing key keeps the form, and Esc alone discards it" with scenarios {
  key = each("b", "d", "f", "\x7f")
  scenarios.run(main, autostart: false, () => {
    write_file("academy/book.json", json.encode(book_with_streak()))
    program = start()
    press(program, "n\r1530\rMina", "Mina, 20k")
    program.type_text("\x1b{key}")
    _ = tasks.sleep(1s)
    expect screen(program).contains("New slip") and screen(program).contains("1530")
    press(program, "\x1b", "Head start used")
  })
}

// The program saved these two before it had decisions, though without the book's line breaks.
const undecided_book = """
  \{"rules":\{"streak_length":3,"wins_to_promote":2},
  "pupils":[
  \{"profile":\{"name":"Mina","starting_rank":10,"is_attending":true},
    "announcements":[\{"rank":11,"date":"2027-01-08"}]},
  \{"profile":\{"name":"Jun","starting_rank":10,"is_attending":true},
    "announcements":[]},
  \{"profile":\{"name":"Bo","starting_rank":10,"is_attending":true},
    "announcements":[]}],
  "history":[
  \{"played":"2027-01-04 13:00","black":0,"white":1,
    "head_start":\{"stones":0,"komi_halves":13},"ending":\{"resigned":"white"}},
  \{"played":"2027-01-04 14:00","black":0,"white":1,
    "head_start":\{"stones":0,"komi_halves":13},"ending":\{"resigned":"white"}},
  \{"played":"2027-01-04 15:00","black":0,"white":1,
    "head_start":\{"stones":0,"komi_halves":13},"ending":\{"resigned":"white"}}]}
  """

const undecided_list = """
  HANDICAP LIST
  Includes games up to 2027-01-04 15:00

  Bo, 20k
    v Jun   even            komi 6.5  no games yet
    v Mina  Bo takes Black  komi 0.5  no games yet

  Jun, 20k
    v Bo    even             komi 6.5  no games yet
    v Mina  Jun takes Black  komi 0.5  no streak

  Mina, 19k
    v Bo   Bo takes Black   komi 0.5  no games yet
    v Jun  Jun takes Black  komi 0.5  no streak

  """

test "a book from before decisions opens as it was, and then keeps one" with scenarios {
  scenarios.run(main, autostart: false, () => {
    write_file("academy/book.json", undecided_book)
    first = start()
    expect read_file("academy/handicaps.txt") == undecided_list
    press(first, "5", "no decisions yet")
    press(first, "r\x152027-01-04\r\x151600\rJun\r17k\r겨울 캠프\r", "y save")
    press(first, "y", "Saved")
    first.type_text("q")
    expect first.wait_for_exit(5s) == 0

    second = start()
    press(second, "5", "2027-01-04 16:00 Jun is regraded to 17k")
    expect screen(second).contains("Reason: 겨울 캠프")
    list = read_file("academy/handicaps.txt") else panic("there's no list")
    expect list.contains("Jun, 17k") and list.contains("v Jun  Mina takes 2 stones")
  })
}

const book_path = "academy/book.json"
const list_path = "academy/handicaps.txt"
const book_changed = "The book has changed on disk, so nothing was saved. Quit and start again."

fn start_with(book: Book) -> HostProcess {
  write_file(book_path, json.encode(book))
  start()
}

fn preview_win(program: HostProcess, clock: Str) {
  press(program, "n\x152027-01-04\r{clock}\rMina\rBo\r0\r6.5\rw\rb\r", "y save")
}

fn save_win(program: HostProcess, clock: Str) {
  preview_win(program, clock)
  press(program, "y", "Saved")
}

fn expect_refusal(program: HostProcess) {
  (book, list) = (read_file(book_path), read_file(list_path))
  program.type_text("y")
  _ = tasks.sleep(1s)
  expect read_file(book_path) == book and read_file(list_path) == list
  expect screen(program).contains(book_changed)
}

test "a backup that's put back while the program is open isn't overwritten" with scenarios {
  is_during_preview = each(false, true)
  backup =
    mina_and_bo(["13:00", "14:00", "15:00"], 3).after(:announce(mina, lesson_time("15:30").date()))
  scenarios.run(main, autostart: false, () => {
    first = start_with(mina_and_bo(["13:00"], 3))
    if is_during_preview { preview_win(first, "16:00") }
    write_file(book_path, json.encode(backup))
    if not is_during_preview { preview_win(first, "16:00") }
    expect_refusal(first)
    expect_refusal(first)
    first.type_text("\x03")
    expect first.wait_for_exit(5s) == 130

    save_win(start(), "16:00")
    expect read_file(book_path)
      == json.encode(backup.after(:record(game_at("16:00", mina, bo, :black))))
  })
}

test "a book that's moved into a newly opened folder isn't overwritten" with scenarios {
  scenarios.run(main, autostart: false, () => {
    program = start()
    write_file(book_path, json.encode(mina_and_bo(["13:00"])))
    press(program, "nJun\r20k\r\r", "y save")
    expect_refusal(program)
  })
}

// The lock stays with the folder that was renamed, so a second window can open the copy.
fn swap_folder_for_a_copy() {
  book = read_file(book_path) else panic("there's no book")
  main_host().run_function(() => io.rename("academy", "renamed") catch e { panic("{e}") })
  write_file(book_path, book)
}

test "a window whose folder was swapped doesn't save over another window's slip" with scenarios {
  scenarios.run(main, autostart: false, () => {
    first = start_with(mina_and_bo(["13:00"]))
    swap_folder_for_a_copy()
    save_win(start(), "16:00")
    preview_win(first, "17:00")
    expect_refusal(first)
    expect read_file(book_path) == json.encode(mina_and_bo(["13:00", "16:00"]))
  })
}

test "an identical copy, the window's own save and a missing book aren't changes" with scenarios {
  scenarios.run(main, autostart: false, () => {
    program = start_with(mina_and_bo(["13:00"]))
    remove_file(book_path)
    write_file(book_path, json.encode(mina_and_bo(["13:00"])))
    save_win(program, "14:00")
    save_win(program, "15:00")
    remove_file(book_path)
    save_win(program, "16:00")
    expect read_file(book_path) == json.encode(mina_and_bo(["13:00", "14:00", "15:00", "16:00"]))
  })
}

type Window = Int where 0 <= it <= 1
type SyncsLeft = Int where 0 <= it <= 3

type FolderEvent =
  // The disk fails after this many syncs, if there's a number.
  | save(Window, SyncsLeft?)
  // The file gets one of the texts that it has had, or one that it hasn't.
  | put_back(u8)
  | remove

test "a save is refused just when the folder has a book that its window doesn't know" (
  events: List<FolderEvent>,
) with scenarios {
  scenarios.run(main, autostart: false, () => {
    opened = mina_and_bo(["13:00"])
    first = start_with(opened)
    swap_folder_for_a_copy()
    windows = [first, start()]
    var known = [opened, opened]
    var texts: List<Text> = [json.encode(opened), json.encode(Book.new()), "", "shopping list"]
    for number, event in events.first_items(8) {
      match event {
        :put_back(at) => write_file(book_path, texts[at % texts.size])
        :remove => remove_file(book_path)
        :save(window, syncs_left) => {
          (program, profile) = (windows[window], Profile { name: "P{number}", starting_rank: 10 })
          press(program, "2n{profile.name}\r20k\r\r", "y save")
          if read_file(book_path) is some(found) and found != json.encode(known[window]) {
            expect_refusal(program)
          } else {
            previewed = known[window].after(:enroll(profile))
            confirm(program, syncs_left)
            is_saved = read_file(book_path) == json.encode(previewed)
            expect is_saved == (syncs_left != 0)
            expect screen(program).contains(if is_saved { "Saved" } else { "Couldn't save" })
            if is_saved { known[window] = previewed }
            texts.push(json.encode(previewed))
          }

          discard(program)
        }
      }
    }
  })
}

fn confirm(program: HostProcess, syncs_left: SyncsLeft?) {
  if syncs_left is some(count) {
    set_disk_fault(:error_after(count), optional: true, checks_next_run: false)
  }

  program.type_text("y")
  _ = tasks.sleep(1s)
  set_disk_fault(:ok)
}

// Closes the preview and its form, if they're open.
fn discard(program: HostProcess) {
  for _ in 0..2 {
    program.type_text("\x1b")
    _ = tasks.sleep(100ms)
  }
}

test "a book that's replaced or removed while the new one is being synced is noticed"
    with scenarios {
  is_removed = each(false, true)
  scenarios.run(main, autostart: false, () => {
    program = start_with(mina_and_bo(["13:00"]))
    preview_win(program, "16:00")
    set_disk_fault(:slow(200ms))
    program.type_text("y")
    _ = tasks.sleep(100ms)
    if is_removed {
      remove_file(book_path)
    } else {
      write_file(book_path, json.encode(mina_and_bo(["14:00"])))
    }

    _ = tasks.sleep(2s)
    expect read_file(book_path)
      == json.encode(mina_and_bo(if is_removed { ["13:00", "16:00"] } else { ["14:00"] }))
    expect screen(program).contains(if is_removed { "Saved" } else { book_changed })
  })
}

test "of two windows that save at once, one is refused" with scenarios {
  scenarios.run(main, autostart: false, () => {
    first = start_with(mina_and_bo(["13:00"]))
    swap_folder_for_a_copy()
    second = start()
    preview_win(first, "16:00")
    preview_win(second, "17:00")
    set_disk_fault(:slow(200ms))
    first.type_text("y")
    second.type_text("y")
    _ = tasks.sleep(3s)
    (saver, clock, other) = if screen(first).contains("Saved") {
      (first, "16:00", second)
    } else {
      (second, "17:00", first)
    }

    expect screen(saver).contains("Saved") and screen(other).contains(book_changed)
    expect read_file(book_path) == json.encode(mina_and_bo(["13:00", clock]))
  })
}

test "a y that's pressed during a slow save doesn't confirm the next preview" with scenarios {
  scenarios.run(main, autostart: false, () => {
    program = start_with(mina_and_bo(["13:00", "14:00", "15:00"]))
    press(program, "d", "y save")
    set_disk_fault(:slow(200ms))
    program.type_text("yd")
    _ = tasks.sleep(300ms)
    program.type_text("y")
    _ = tasks.sleep(5s)
    expect read_file(book_path) == json.encode(mina_and_bo(["13:00", "14:00"]))
    expect screen(program).contains("Remove: 2027-01-04 14:00")
  })
}

// The teacher looks at the terminal every tick, and knows how long it has shown the same slip.
type Teacher { program: HostProcess, removal: Text? = none, ticks_seen: Int = 0, drawn: Size = 0 }

const tick = 10ms

fn Teacher.watch(edit self, ticks: Int) {
  for _ in 0..ticks {
    _ = tasks.sleep(tick)
    @ticks_seen += 1
    drawn = @program.terminal_output().size
    if replace(edit @drawn, drawn) == drawn { continue }
    removal: Text? = screen(@program).cut_text("Remove: ").1?.cut_text(" Mina").0
    if removal != @removal { (@removal, @ticks_seen) = (removal, 1) }
  }
}

type Ticks = Int where 1 <= it <= 60

table Burst | keys: Str {
  delete    | "d"
  save      | "y"
  next      | "yd"
  scroll    | "\x1b[B"
}

// The machine may be too busy to run the program, from just before the keys are pressed.
data Turn { busy: Ticks?, burst: Burst, pause: Ticks }

test "whatever holds it up, a y counts only if its preview had been on screen for 0.3 seconds" (
  sync: Ticks?,
  turns: List<Turn>,
) with scenarios {
  scenarios.run(main, autostart: false, () => {
    book = mina_and_bo(List.filled_by(10, it => "{10 + it}:00"))
    var teacher = Teacher { program: start_with(book) }, confirmed = Set<Text>()
    if sync is some(ticks) { set_disk_fault(:slow(tick * ticks), optional: true) }
    teacher.program.type_text("d")
    teacher.watch(1)
    for turn in turns.first_items(8) {
      if turn.busy is some(ticks) { main_host().pause(tick * ticks) }
      if turn.burst is :save | :next
          and teacher.removal is some(played)
          and tick * teacher.ticks_seen >= 300ms {
        confirmed.add(played)
      }

      teacher.program.type_text(turn.burst.keys)
      teacher.watch(turn.pause)
    }

    // However many keys were ignored, an open preview can be confirmed in the end.
    _ = tasks.sleep(1m)
    teacher.watch(1)
    if teacher.removal is some(played) {
      expect screen(teacher.program).contains("y save")
      press(teacher.program, "y", "Saved")
      expect read_file(book_path)?.contains(played) == false
      confirmed.add(played)
    }

    for slip in book.history.slips {
      played = "{slip.played}"
      expect confirmed.has(played) or read_file(book_path)?.contains(played) == true
    }
  })
}

test "a y that's held down saves once the preview has been seen" with scenarios {
  scenarios.run(main, autostart: false, () => {
    program = start_with(mina_and_bo(["13:00", "14:00"]))
    program.type_text("d")
    for repeats in 1..=13 {
      _ = tasks.sleep(30ms)
      if repeats == 10 {
        expect read_file(book_path) == json.encode(mina_and_bo(["13:00", "14:00"]))
      }

      program.type_text("y")
    }

    expect read_file(book_path) == json.encode(mina_and_bo(["13:00"]))
  })
}
