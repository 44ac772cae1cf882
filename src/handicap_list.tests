import ./desk { flattened }
import ./edits { Edit, class_size, saves }
import ./pupil { Profile }
import ./rank { rank_text }
import ./samples {
  book_with_announcement, class_of_three, game_at, hana, handicap_at, jun, mina, minho, regrade_at,
}

test "the list has announced ranks and every pair, without pupils who have left" {
  gone = Profile { name: "Minho", starting_rank: 30, is_attending: false }
  academy = Academy(book_with_announcement().after(:amend(minho, gone)))
  expect render(academy) == """
    HANDICAP LIST
    Includes games up to 2026-12-05 16:00

    Jun, 20k
      v Mina  Jun takes Black     komi 0.5  no streak
      v 서연  Jun takes 3 stones  komi 0.5  no games yet

    Mina, 19k
      v Jun   Jun takes Black      komi 0.5  no streak
      v 서연  Mina takes 2 stones  komi 0.5  no games yet

    서연, 17k
      v Jun   Jun takes 3 stones   komi 0.5  no games yet
      v Mina  Mina takes 2 stones  komi 0.5  no games yet

    """
}

test "each section has the handicap of every other pupil who attends" (edits: List<Edit>) {
  for saved in saves(edits) {
    (book, standings) = (saved.after, saved.after.standings())
    sections = render(Academy(book)).split_text("\n\n").map(section => "{section}")
    for pupil in 0..class_size {
      heading = "{book.name(pupil)}, {rank_text(book.held_rank(pupil))}\n"
      found = sections.first_where(section => section.starts_with(heading))
      expect (found is not none) == book.pupils[pupil].profile.is_attending

      own = found else continue
      rows = own.lines()[1..].map(line => flattened(line))
      expect rows.size == book.pupils.count(other => other.profile.is_attending) - 1
      for opponent in 0..class_size {
        if opponent == pupil or not book.pupils[opponent].profile.is_attending { continue }
        step = standings.pairing(pupil, opponent).step
        weaker = book.name(if step < 0 { opponent } else { pupil })
        terms = match step.abs() {
          0 => "even komi 6.5"
          1 => "{weaker} takes Black komi 0.5"
          stones => "{weaker} takes {stones} stones komi 0.5"
        }

        expect rows.any(line => line.starts_with("v {book.name(opponent)} {terms} "))
      }
    }
  }
}

test "three decisions in one minute give one list, in whatever order they're entered" {
  decisions = [
    handicap_at("15:00", jun, mina, 2),
    regrade_at("15:00", mina, "15k"),
    regrade_at("15:00", hana, "18k"),
  ]
  var book = class_of_three(["13:00"]).after(:record(game_at("14:00", mina, hana, :black)))
  (first, stride) = (each(0..3), each(1, 2))
  for turn in 0..3 {
    book = book.after(:decide(decisions[(first + turn * stride) % 3]))
  }

  academy = Academy(book)
  expect row(academy, mina, jun) == ["Jun", "Jun takes 2 stones", "komi 0.5", "no streak"]
  expect row(academy, mina, hana) == ["Hana", "Hana takes 3 stones", "komi 0.5", "no streak"]
  expect row(academy, jun, hana) == ["Hana", "Jun takes 2 stones", "komi 0.5", "no games yet"]
}
