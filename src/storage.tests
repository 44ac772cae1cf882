import file_details
import system { FakeDisk }
import ./edits { Edit, saves }
import ./samples {
  book_with, book_with_announcement, book_with_streak, handicap_at, jun, mina, regrade_at, seoyeon,
}
import ./score { Ending, HeadStart }
import ./seoul_time { SeoulTime }
import ./slip { Slip }

with Fs, Disk, FileInfo, FileControl = FakeDisk.new()

pub fn saved_book() -> Book {
  var folder = Folder(".")
  folder.load_book()
}

test "a folder with no book starts a new one" { expect saved_book() == Book.new() }

test "a saved book reads back, beside its handicap list" {
  var folder = Folder(".")
  academy = Academy(book_with_announcement())
  expect folder.save(academy) == :saved
  expect saved_book() == academy.book
  expect io.read_text("handicaps.txt") == handicap_list.render(academy)
}

test "a book reads back after any changes" (edits: List<Edit>) {
  var folder = Folder(".")
  for saved in saves(edits) {
    expect folder.save(Academy(saved.after)) == :saved
    expect saved_book() == saved.after
  }
}

test "any slip reads back" (played: SeoulTime, head_start: HeadStart, ending: Ending) {
  var folder = Folder(".")
  slip = Slip { played, black: seoyeon, white: mina, head_start, ending }
  expect folder.save(Academy(book_with([slip]))) == :saved
  expect saved_book().history.slips == [slip]
}

test "a book that's a link to another file in the folder is saved through that link" {
  io.save("2026.json", json.encode(book_with_streak()))
  file_details.make_symlink("2026.json", "book.json")
  var folder = Folder(".")
  expect folder.load_book() == book_with_streak()
  expect folder.save(Academy(book_with_announcement())) == :saved
  expect io.read_text("2026.json") == json.encode(book_with_announcement())
}

test "a full disk leaves the old book and list" {
  var folder = Folder(".")
  academy = Academy(book_with_streak())
  expect folder.save(academy) == :saved
  Fs.free_bytes = 0
  expect folder.save(Academy(book_with_announcement())) is :book_failed(_)
  expect saved_book() == academy.book
  expect io.read_text("handicaps.txt") == handicap_list.render(academy)
}

test "a power cut leaves a whole book, and never a list that's ahead of it" {
  var folder = Folder(".")
  expect folder.save(Academy(book_with_streak())) == :saved
  Disk.power_loss_after = each(0..14)
  result = folder.save(Academy(book_with_announcement()))
  Disk.restart(each(0..6))

  if result is :book_failed(_) and saved_book() == book_with_streak() {
    expect io.read_text("handicaps.txt").contains("Mina, 20k")
  } else {
    expect saved_book() == book_with_announcement()
  }
}

test "whichever steps of a save fail, the next doesn't take it for somebody else's" {
  var folder = Folder(".")
  expect folder.save(Academy(book_with_streak())) == :saved

  // Once one call has failed, so may all the rest, even those that read the book back.
  Fs.failing_calls = [each(0..60)] + List.filled(each(0, 50), 0)
  _ = folder.save(Academy(book_with_announcement()))
  Fs.failing_calls = []
  expect folder.save(Academy(book_with([]))) == :saved
  expect saved_book() == book_with([])
}

test "a book that can't be looked at isn't replaced" {
  var folder = Folder(".")
  expect folder.save(Academy(book_with_streak())) == :saved
  Fs.denied = ["book.json"]
  expect folder.save(Academy(book_with([]))) is :book_failed(_)
  Fs.denied = []
  expect saved_book() == book_with_streak()
}

test "a book that announces one rank twice is refused" {
  twice = `"announcements":[{"rank":11,"date":"2026-12-06"},{`
  io.save("book.json", json.encode(book_with_announcement()).replace(`"announcements":[{`, twice))
  expect saved_book() fails json.Error { .. }

  io.save("book.json", io.read_text("book.json").replace(`[{"rank":11`, `[{"rank":10`))
  expect saved_book().pupils[mina].announcements.size == 2
}

test "a damaged book is refused" {
  (good, bad) = each(
    (`"white":1`, `"white":0`),
    (`"white":1`, `"white":4`),
    ("2026-12-03", "2026-12-01"),
    (`"stones":0`, `"stones":1`),
    (`"streak_length":3`, `"streak_length":0`),
    (`"announcements"`, `"announced"`),
  )

  io.save("book.json", json.encode(book_with_announcement()).replace(good, bad))
  expect saved_book() fails json.Error { .. }
}

test "a book with a damaged decision is refused" {
  book = book_with([])
    .after(:decide(regrade_at("15:00", mina, "15k")))
    .after(:decide(handicap_at("15:00", jun, mina, 3)))
    .after(:decide(handicap_at("16:00", mina, jun, 3)))

  io.save("book.json", json.encode(book))
  expect saved_book() == book

  (good, bad) = each(
    (`"pupil":0`, `"pupil":4`),
    (`"rank":15`, `"rank":39`),
    (`"giver":0`, `"giver":1`),
    (`"giver":0`, `"giver":4`),
    (`"step":3`, `"step":-1`),
    (`"step":3`, `"step":10`),
    ("16:00", "15:00"),
  )

  io.save("book.json", json.encode(book).replace(good, bad))
  expect saved_book() fails json.Error { .. }
}

test "a book with two pupils of one name is refused" {
  io.save("book.json", json.encode(book_with_streak()).replace("Jun", each("Mina", "mina ")))
  expect saved_book() fails json.Error { .. }
}
