import system { FakeDisk }
import ./desk { Desk, left }
import ./pupil { Profile }
import ./samples { book_with, book_with_streak, seoyeon }

with Fs, Disk, FileInfo, FileControl = FakeDisk.new()

test "the handicaps page goes from pupil to pupil" {
  var desk = Desk(book_with_streak())
  first = desk.press("3")
  expect first.contains("Jun, 20k") and first.contains("Jun takes Black")
  last = desk.press(left)
  expect last.contains("서연, 17k") and last.contains("서연 takes 9 stones")
}

test "a long name doesn't hide the stones on the Handicaps page" {
  profile = Profile { name: "Hwang Seung-hyeon (year 3)", starting_rank: 13 }
  var desk = Desk(book_with([]).after(:amend(seoyeon, profile)))
  screen = desk.press("3")
  expect screen.contains("(year 3), 17k") and screen.words().has("9")
}
