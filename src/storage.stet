// The academy's folder. The book is the only record, and is replaced whole or not at all. The
// handicap list is made from it, so a list that a crash left stale can always be written again.
import io
import json
import ./academy { Academy }
import ./book { Book }
import ./handicap_list

pub data LostBook {}

pub LostBook is Shown {
  fn text(self) -> LogLine {
    "book.json is missing. Put it back, or move handicaps.txt away to start a new academy"
  }
}

pub fn load_book(folder: Path) -> Book {
  saved = io.read("{folder}/book.json") catch io.Error { reason: :missing, .. } {
    if has_used_list(folder) { fail LostBook {} }
    return Book.new()
  }

  json.decode_saved<Book>(saved)
}

// A folder in which nothing was ever confirmed has no list, or just the blank one.
fn has_used_list(folder: Path) -> Bool {
  list = io.read("{folder}/handicaps.txt") catch io.Error { reason: :missing, .. } { return false }
  list != handicap_list.render(Academy(Book.new())).bytes
}

pub fn save_handicap_list(folder: Path, academy: Academy) {
  claim before io.save(_, written, _) { written == handicap_list.render(academy).bytes }
  claim if succeeds { io.save returned _ }

  io.save("{folder}/handicaps.txt", handicap_list.render(academy))
}

pub type SaveResult =
  | saved
  | book_failed(Text)
  // The new book is in place, but a power cut could undo that, so the list wasn't written.
  | book_unsynced(Text)
  | list_failed(Text)

pub fn save(folder: Path, academy: Academy) -> SaveResult {
  // The list is never ahead of the book.
  claim before save_handicap_list(_, _) { save_book returned _ }

  // Both files are made from this academy, and a failure is never passed off as a save.
  claim before save_book(_, book) { identical(book, academy.book) }
  claim before save_handicap_list(_, listed) { identical(listed, academy) }
  claim (result is :book_failed(_) | :book_unsynced(_)) == not save_book returned _
  claim (result is :book_unsynced(_)) == holds_book returned true
  claim (result is :saved) == save_handicap_list returned _

  save_book(folder, academy.book) catch e {
    // A save's last step comes after it has replaced the file.
    return if holds_book(folder, academy.book) {
      :book_unsynced("{e}")
    } else {
      :book_failed("{e}")
    }
  }

  save_handicap_list(folder, academy) catch e { return :list_failed("{e}") }
  :saved
}

fn save_book(folder: Path, book: Book) {
  claim before io.save(_, written, _) { written == json.encode(book).bytes }
  claim if succeeds { io.save returned _ }

  io.save("{folder}/book.json", json.encode(book))
}

fn holds_book(folder: Path, book: Book) -> Bool {
  (load_book(folder) == book) catch _ { false }
}

// No slip, head start or announcement is lost or altered by the book's format.
pub proof fn book_reads_back(book: Book) {
  claim json.decode_saved<Book>(json.encode(book)) == book
}
