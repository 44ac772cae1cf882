// Books that earlier versions of the program saved. Keep their text word for word.
import io
import json
import system { FakeDisk }
import server/scenarios { read_file, write_file }
import ./academy { Academy }
import ./machine { book_path, list_path, press, screen, start }
import ./main { on_machine }
import ./samples { mina }
import ./storage { saved_book }

// The program saved this, without the line breaks, when only the ranks decided which wins qualify.
const earlier_book = """
  \{"rules":\{"streak_length":3,"wins_to_promote":2},
  "pupils":[
  \{"profile":\{"name":"Mina","starting_rank":10,"is_attending":true},
    "announcements":[\{"rank":11,"date":"2027-01-08"}]},
  \{"profile":\{"name":"Jun","starting_rank":10,"is_attending":true},
    "announcements":[]}],
  "history":[
  \{"played":"2027-01-04 13:00","black":0,"white":1,
    "head_start":\{"stones":0,"komi_halves":13},"ending":\{"resigned":"white"}},
  \{"played":"2027-01-04 14:00","black":0,"white":1,
    "head_start":\{"stones":0,"komi_halves":13},"ending":\{"resigned":"white"}},
  \{"played":"2027-01-04 15:00","black":0,"white":1,
    "head_start":\{"stones":0,"komi_halves":13},"ending":\{"resigned":"white"}}]}
  """

test "a book from before the ladder changed keeps its records, and is judged by the new rules"
    with Fs, Disk, FileInfo, FileControl = FakeDisk.new() {
  io.save("book.json", earlier_book)
  academy = Academy(saved_book())
  records = earlier_book.lines().map(line => line.trim()).join("")
  expect json.encode(academy.book) == records.trim_suffix("}") + `,"decisions":[]}`
  expect academy.book.name_and_rank(mina) == "Mina, 19k" and academy.rank_status(mina) == :settled
  expect academy.progress_text(mina) == "1 of 2 toward 18k"
}

test "a rank that an earlier book announced for beating a far weaker pupil stands"
    with Fs, Disk, FileInfo, FileControl = FakeDisk.new() {
  // Mina is now a 1d who was given 2d for those wins.
  io.save(
    "book.json",
    earlier_book
      .replace(`"Mina","starting_rank":10`, `"Mina","starting_rank":30`)
      .replace(`"rank":11`, `"rank":31`),
  )

  academy = Academy(saved_book())
  expect academy.book.name_and_rank(mina) == "Mina, 2d"
  expect academy.rank_status(mina) == :unsupported(2)
}

// The program saved these two before it had decisions, though without the book's line breaks.
const undecided_book = """
  \{"rules":\{"streak_length":3,"wins_to_promote":2},
  "pupils":[
  \{"profile":\{"name":"Mina","starting_rank":10,"is_attending":true},
    "announcements":[\{"rank":11,"date":"2027-01-08"}]},
  \{"profile":\{"name":"Jun","starting_rank":10,"is_attending":true},
    "announcements":[]},
  \{"profile":\{"name":"Bo","starting_rank":10,"is_attending":true},
    "announcements":[]}],
  "history":[
  \{"played":"2027-01-04 13:00","black":0,"white":1,
    "head_start":\{"stones":0,"komi_halves":13},"ending":\{"resigned":"white"}},
  \{"played":"2027-01-04 14:00","black":0,"white":1,
    "head_start":\{"stones":0,"komi_halves":13},"ending":\{"resigned":"white"}},
  \{"played":"2027-01-04 15:00","black":0,"white":1,
    "head_start":\{"stones":0,"komi_halves":13},"ending":\{"resigned":"white"}}]}
  """

const undecided_list = """
  HANDICAP LIST
  Includes games up to 2027-01-04 15:00

  Bo, 20k
    v Jun   even            komi 6.5  no games yet
    v Mina  Bo takes Black  komi 0.5  no games yet

  Jun, 20k
    v Bo    even             komi 6.5  no games yet
    v Mina  Jun takes Black  komi 0.5  no streak

  Mina, 19k
    v Bo   Bo takes Black   komi 0.5  no games yet
    v Jun  Jun takes Black  komi 0.5  no streak

  """

test "a book from before decisions opens as it was, and then keeps one" with scenarios {
  on_machine(() => {
    write_file(book_path, undecided_book)
    first = start()
    expect read_file(list_path) == undecided_list
    press(first, "5", "no decisions yet")
    press(first, "r\x152027-01-04\r\x151600\rJun\r17k\r겨울 캠프\r", "y save")
    press(first, "y", "Saved")
    first.type_text("q")
    expect first.wait_for_exit(5s) == 0

    second = start()
    press(second, "5", "2027-01-04 16:00 Jun is regraded to 17k")
    expect screen(second).contains("Reason: 겨울 캠프")
    list = read_file(list_path) else panic("there's no list")
    expect list.contains("Jun, 17k") and list.contains("v Jun  Mina takes 2 stones")
  })
}
