// Starting and stopping the real main, on a simulated machine.
import json
import server/scenarios { read_file, run_command, write_file }
import ./book { Book }
import ./desk { erase }
import ./handicap_list
import ./machine { book_path, list_path, press, screen, start }
import ./samples { book_with_streak }

// The other helpers are in machine.tests, which can't see main.
pub fn on_machine(scene: fn()) { scenarios.run(main, autostart: false, scene) }

fn list_for(book: Book) -> Text { handicap_list.render(Academy(book)) }

test "README.md's example goes from an empty folder to a printed list" with scenarios {
  on_machine(() => {
    program = start()
    for name in ["Mina", "Jun"] {
      press(program, "n{name}\r20k\r\r", "y save")
      expect screen(program).contains("Enroll {name}, starting at 20k, attending")
      press(program, "y", "Saved")
    }

    press(program, "1n{erase}2027-01-04\r1600\rMina\rJun\r\r\r\r45\r5\r41\r3\rw\r0.5\r", "y save")
    shown = screen(program)
    expect shown.contains("Add: 2027-01-04 16:00 Mina (B) v Jun (W), no stones, komi 6.5, W+0.5")
    expect shown.contains("Jun: 0 of 8 toward 19k → 1 of 8 toward 19k")
    press(program, "y", "Saved")
    program.type_text("q")
    expect program.wait_for_exit(5s) == 0
    expect read_file(list_path) == """
      HANDICAP LIST
      Includes games up to 2027-01-04 16:00

      Jun, 20k
        v Mina  even  komi 6.5  Jun 1 of 3

      Mina, 20k
        v Jun  even  komi 6.5  Jun 1 of 3

      """
  })
}

test "it says so if there's no terminal" with scenarios {
  on_machine(() => {
    result = run_command("academy")
    expect result.exit_code == 1 and result.stderr.contains("can't use the terminal")
  })
}

test "a second teacher can't open a folder that's in use" with scenarios {
  on_machine(() => {
    first = start()
    second = run_command("academy")
    expect second.exit_code == 1 and second.stderr.contains("open in another window")
    first.type_text("\x03")
    expect first.wait_for_exit(5s) == 130
  })
}

test "a book that can't be read is left alone" with scenarios {
  on_machine(() => {
    write_file(book_path, "shopping list")
    result = run_command("academy")
    expect result.exit_code == 1 and result.stderr.contains("can't read the book")
    expect read_file(book_path) == "shopping list"
  })
}

test "if the book has gone missing, its handicap list isn't wiped" with scenarios {
  on_machine(() => {
    write_file(list_path, list_for(book_with_streak()))
    result = run_command("academy")
    expect read_file(list_path) == list_for(book_with_streak())
    expect result.exit_code == 1
    expect result.stderr
      == "slips: can't read the book: book.json is missing."
        + " Put it back, or move handicaps.txt away to start a new academy\n"
  })
}

test "whatever is in the folder, starting replaces only what its book can rebuild" with scenarios {
  (good_book, blank_list) = (json.encode(book_with_streak()), list_for(Book.new()))
  books: List<Text?> = [none, some(""), some("\{}"), some(good_book)]
  lists: List<Text?> = [none, some(blank_list), some(list_for(book_with_streak())), some("by hand")]
  (book, list) = (each(books), each(lists))
  on_machine(() => {
    if book is some(text) { write_file(book_path, text) }
    if list is some(text) { write_file(list_path, text) }

    // With no terminal, it stops as soon as it has opened the folder.
    has_opened = run_command("academy").stderr.contains("can't use the terminal")
    is_new = book is none and (list is none or list == blank_list)
    expect has_opened == (book == good_book or is_new)
    expect read_file(book_path) == book
    if has_opened {
      expect read_file(list_path) == if is_new { blank_list } else { list_for(book_with_streak()) }
    } else {
      expect read_file(list_path) == list
    }
  })
}

test "a confirmed change outlasts a kill, and one that was only previewed doesn't" with scenarios {
  on_machine(() => {
    first = start()
    press(first, "nMina\r20k\r\r", "y save")
    press(first, "y", "Saved")
    press(first, "nJun\r20k\r\r", "Enroll Jun")
    first.signal(:kill)
    _ = first.wait_for_exit(5s)
    write_file(list_path, "stale")

    second = start()
    list = read_file(list_path) else panic("there's no list")
    expect list.contains("Mina, 20k") and not list.contains("Jun")
    second.type_text("q")
    expect second.wait_for_exit(5s) == 0
  })
}
