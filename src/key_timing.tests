// Keys whose meaning depends on when they arrive: an Esc that's really Alt, and a `y` that comes
// too soon. test/typed_ahead.py tries that `y` on the built program.
import system { FakeDisk }
import tasks
import server/scenarios { HostProcess, main_host, read_file, set_disk_fault }
import ./desk { Desk, down, escape }
import ./machine { book_path, folder_has, press, screen, start_with }
import ./main { on_machine }
import ./samples { book_with_streak, mina_and_bo }

test "Alt with an editing key keeps the form, and Esc alone discards it" with scenarios {
  key = each("b", "d", "f", "\x7f")
  on_machine(() => {
    program = start_with(book_with_streak())
    press(program, "n\r1530\rMina", "Mina, 20k")
    program.type_text("\x1b{key}")
    _ = tasks.sleep(1s)
    expect screen(program).contains("New slip") and screen(program).contains("1530")
    press(program, "\x1b", "Head start used")
  })
}

test "a preview that has only just appeared can't be confirmed, even straight after another"
    with Fs, Disk, FileInfo, FileControl = FakeDisk.new() {
  var desk = Desk(book_with_streak())
  for keys in ["d", "{escape}{down}d", "y"] {
    desk.session.send_keys(keys, uses_alt: false)
    expect not desk.screen().contains("y save")
    desk.wait(200ms)
  }

  expect desk.press("").contains("y save") and Fs.files.is_empty()
}

test "a name that's typed on the Slips page doesn't delete a slip unseen" with scenarios {
  on_machine(() => {
    program = start_with(book_with_streak())
    program.type_text("Judy")
    _ = tasks.sleep(1s)
    expect folder_has(book_with_streak())
    expect screen(program).contains("Remove: ")
  })
}

test "a y that's pressed during a slow save doesn't confirm the next preview" with scenarios {
  on_machine(() => {
    program = start_with(mina_and_bo(["13:00", "14:00", "15:00"]))
    press(program, "d", "y save")
    set_disk_fault(:slow(200ms))
    program.type_text("yd")
    _ = tasks.sleep(300ms)
    program.type_text("y")
    _ = tasks.sleep(5s)
    expect folder_has(mina_and_bo(["13:00", "14:00"]))
    expect screen(program).contains("Remove: 2027-01-04 14:00")
  })
}

test "a y that's held down saves once the preview has been seen" with scenarios {
  on_machine(() => {
    program = start_with(mina_and_bo(["13:00", "14:00"]))
    program.type_text("d")
    for repeats in 1..=13 {
      _ = tasks.sleep(30ms)
      if repeats == 10 { expect folder_has(mina_and_bo(["13:00", "14:00"])) }

      program.type_text("y")
    }

    expect folder_has(mina_and_bo(["13:00"]))
  })
}

// The teacher looks at the terminal every tick, and knows how long it has shown the same slip.
type Teacher { program: HostProcess, removal: Text? = none, ticks_seen: Int = 0, drawn: Size = 0 }

const tick = 10ms

fn Teacher.watch(edit self, ticks: Int) {
  for _ in 0..ticks {
    _ = tasks.sleep(tick)
    @ticks_seen += 1
    drawn = @program.terminal_output().size
    if replace(edit @drawn, drawn) == drawn { continue }
    removal: Text? = screen(@program).cut_text("Remove: ").1?.cut_text(" Mina").0
    if removal != @removal { (@removal, @ticks_seen) = (removal, 1) }
  }
}

type Ticks = Int where 1 <= it <= 60

table Burst | keys: Str {
  delete    | "d"
  save      | "y"
  next      | "yd"
  scroll    | "\x1b[B"
}

// The machine may be too busy to run the program, from just before the keys are pressed.
data Turn { busy: Ticks?, burst: Burst, pause: Ticks }

test "whatever holds it up, a y counts only if its preview had been on screen for 0.3 seconds" (
  sync: Ticks?,
  turns: List<Turn>,
) with scenarios {
  on_machine(() => {
    book = mina_and_bo(List.filled_by(10, it => "{10 + it}:00"))
    var teacher = Teacher { program: start_with(book) }, confirmed = Set<Text>()
    if sync is some(ticks) { set_disk_fault(:slow(tick * ticks), optional: true) }
    teacher.program.type_text("d")
    teacher.watch(1)
    for turn in turns.first_items(8) {
      if turn.busy is some(ticks) { main_host().pause(tick * ticks) }
      if turn.burst is :save | :next
          and teacher.removal is some(played)
          and tick * teacher.ticks_seen >= 300ms {
        confirmed.add(played)
      }

      teacher.program.type_text(turn.burst.keys)
      teacher.watch(turn.pause)
    }

    // However many keys were ignored, an open preview can be confirmed in the end.
    _ = tasks.sleep(1m)
    teacher.watch(1)
    if teacher.removal is some(played) {
      expect screen(teacher.program).contains("y save")
      press(teacher.program, "y", "Saved")
      expect read_file(book_path)?.contains(played) == false
      confirmed.add(played)
    }

    for slip in book.history.slips {
      played = "{slip.played}"
      expect confirmed.has(played) or read_file(book_path)?.contains(played) == true
    }
  })
}
