import system { FakeDisk }
import ./desk { Desk, erase, flattened }
import ./samples { book_with_streak }

with Fs, Disk, FileInfo, FileControl = FakeDisk.new()

test "the Ladder page explains qualifying and decisions, and fits even under a notice" {
  var desk = Desk(book_with_streak())
  screen = desk.save("4\r{erase}9999\r{erase}9999\r")
  expect screen.contains("Saved") and screen.contains("The steps are even")
  expect screen.contains("only a teacher can withdraw it.") and not screen.contains("…")
  expect screen.contains("can regrade a pupil") and screen.contains("leaves earlier games alone.")

  words = flattened(screen)
  expect words.contains("more help than the pair's handicap and more than their ranks call for")
  expect words.contains("never qualifies if the winner's earned rank is 9d, or is 10 or more ranks")
}

test "new numbers for the ladder are previewed against the whole history" {
  var desk = Desk(book_with_streak())
  expect desk.press("4\r{erase}0\r\r").contains("must be a whole number from 1")
  expect desk.press("{erase}4\r\r").contains("Jun takes Black → even")
  expect desk.press("y").contains("after 4 wins in a row")
}
