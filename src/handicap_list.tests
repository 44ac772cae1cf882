import ./pupil { Profile }
import ./samples { book_with_announcement, minho }

test "the list has announced ranks and every pair, without pupils who have left" {
  gone = Profile { name: "Minho", starting_rank: 30, is_attending: false }
  academy = Academy(book_with_announcement().after(:amend(minho, gone)))
  expect render(academy) == """
    HANDICAP LIST
    Includes games up to 2026-12-05 16:00

    Jun, 20k
      v Mina  Jun takes Black     komi 0.5  no streak
      v 서연  Jun takes 3 stones  komi 0.5  no games yet

    Mina, 19k
      v Jun   Jun takes Black      komi 0.5  no streak
      v 서연  Mina takes 2 stones  komi 0.5  no games yet

    서연, 17k
      v Jun   Jun takes 3 stones   komi 0.5  no games yet
      v Mina  Mina takes 2 stones  komi 0.5  no games yet

    """
}
