// The academy's folder. The book is the only record, and is replaced whole or not at all. The
// handicap list is made from it, so a list that a crash left stale can always be written again.
import file_changes { Snapshot, snapshot }
import io
import json
import ./academy { Academy }
import ./book { Book }
import ./handicap_list

pub data LostBook {}

pub LostBook is Shown {
  fn text(self) -> LogLine {
    "book.json is missing. Put it back, or move handicaps.txt away to start a new academy"
  }
}

// The folder as one window knows it. Its lock can't keep out a backup that's copied in, or a window
// on a copy of the folder, so each save first looks at the book that it would replace.
pub type Folder {
  path: Path,
  // What the book's file held when this window last read or wrote it, if it ever has. A failed save
  // that couldn't be read back may or may not be in place, so it's kept here too.
  known: List<Frozen<List<u8>>> = [],
}

pub fn Folder.new(take path: Path) -> Folder { Folder { path } }

// The names aren't constants, since one that's interpolated counts as data, and then a file that's
// a link couldn't be saved.
fn Folder.book_path(self) -> Path { "{@path}/book.json" }
fn Folder.list_path(self) -> Path { "{@path}/handicaps.txt" }

// Makes the folder if it's missing, and keeps out a second copy of the program, which would preview
// against an old book and have its saves refused.
pub fn Folder.lock(self) -> io.Lock {
  io.make_folders(@path)
  io.lock("{@path}/", 0s)
}

pub fn Folder.load_book(edit self) -> Book {
  saved = io.read(@book_path()) catch io.Error { reason: :missing, .. } {
    if @has_used_list() { fail LostBook {} }
    return Book.new()
  }

  book = json.decode_saved<Book>(saved)
  @known = [Frozen.of(saved)]
  book
}

// A folder in which nothing was ever confirmed has no list, or just the blank one.
fn Folder.has_used_list(self) -> Bool {
  list = io.read(@list_path()) catch io.Error { reason: :missing, .. } { return false }
  list != handicap_list.render(Academy(Book.new())).bytes
}

pub fn Folder.save_list(self, academy: Academy) {
  claim before io.save(_, written, _) { written == handicap_list.render(academy).bytes }
  claim if succeeds { io.save returned _ }

  io.save(@list_path(), handicap_list.render(academy))
}

pub type SaveResult =
  | saved
  // The folder has a book that this window doesn't know, so nothing was written.
  | book_changed
  | book_failed(Text)
  // The new book is in place, but a power cut could undo that, so the list wasn't written.
  | book_unsynced(Text)
  | list_failed(Text)

pub fn Folder.save(edit self, academy: Academy) -> SaveResult {
  spec encoded = json.encode(academy.book).bytes

  // The list is never ahead of the book.
  claim before Folder.save_list(_, _) { Folder.replace_book returned true }

  // Both files are made from this academy, and a failure is never passed off as a save.
  claim before Folder.replace_book(folder, written) {
    identical(folder, old self) and written == encoded
  }

  claim before Folder.save_list(_, listed) { identical(listed, academy) }
  claim (result is :saved | :list_failed(_)) == Folder.replace_book returned true
  claim (result is :book_changed) == Folder.replace_book returned false
  claim (result is :book_unsynced(_)) == Folder.holds returned true
  claim (result is :saved) == Folder.save_list returned _

  // The window knows its own save, and a refusal doesn't make the other book known.
  claim every found: List<u8> {
    match result {
      :saved | :list_failed(_) | :book_unsynced(_) => @knows(found) == (found == encoded)
      :book_changed => @knows(found) == (old self).knows(found)
      :book_failed(_) => found == encoded or @knows(found) == (old self).knows(found)
    }
  }

  contents = Frozen.of(json.encode(academy.book).into_bytes())
  is_replaced = @replace_book(contents.value) catch e { return @recover(contents, "{e}") }
  if not is_replaced { return :book_changed }
  @known = [contents]
  @save_list(academy) catch e { return :list_failed("{e}") }
  :saved
}

// Finds out what a failed write left, since its last step comes after it has replaced the file.
fn Folder.recover(edit self, take contents: Frozen<List<u8>>, take reason: Text) -> SaveResult {
  is_in_place = @holds(contents.value) catch _ {
    @known.push(contents)
    return :book_failed(reason)
  }

  if not is_in_place { return :book_failed(reason) }
  @known = [contents]
  :book_unsynced(reason)
}

// Returns false, and writes nothing, if the folder has a book that this window doesn't know.
fn Folder.replace_book(self, contents: [u8]) -> Bool {
  // A book is replaced only on the condition that it's still missing, or still a known one.
  claim never uses files except [files.read, Snapshot.replace_if_unchanged]
  claim before Snapshot.replace_if_unchanged(expected, _, written, _) {
    written == contents and if expected.bytes is some(found) { @knows(found) }
  }

  claim if succeeds { result == Snapshot.replace_if_unchanged returned _ }

  // A save is refused for no other reason.
  claim if succeeds and not result {
    any snapshot(_, _) returned read { read.bytes is some(found) and not @knows(found) }
  }

  loop {
    current = snapshot(@book_path())
    if current.bytes is some(found) and not @knows(found) { return false }

    // If the file changes while the new one is written, it may only have gone missing.
    current.replace_if_unchanged(@book_path(), contents) catch io.Error { reason: :changed, .. } {
      continue
    }

    return true
  }
}

fn Folder.knows(self, found: [u8]) -> Bool { @known.any(contents => contents.value == found) }

fn Folder.holds(self, contents: [u8]) -> Bool {
  snapshot(@book_path()).bytes is some(found) and found == contents
}

// No slip, head start or announcement is lost or altered by the book's format.
pub proof fn book_reads_back(book: Book) {
  claim json.decode_saved<Book>(json.encode(book)) == book
}
