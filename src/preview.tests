import ./book { Book }
import ./samples { book_with, book_with_announcement, book_with_streak, game, jun, mina }

fn previewed(book: Book, change: Change) -> Text {
  Preview(Academy(book), change).lines.value.map(line => line.text).join("\n").trim()
}

test "a third win shows the new handicap and the promotion" {
  book = book_with([game(1, mina, jun, :black), game(3, mina, jun, :black)])
  expect previewed(book, :record(game(5, mina, jun, :black))) == """
    Change
    Add: 2026-12-05 16:00 Mina (B) v Jun (W), no stones, komi 6.5, B+R
    Ladder: even. Counts for streak and promotion.

    Promotions
    Mina: 2 of 3 toward 19k → 0 of 3 toward 18k
    Mina earns 19k on 2026-12-05 16:00

    Handicaps
    Mina and Jun: even → Jun takes Black
      streak: Mina 2 of 3 → no streak

    Pairs that haven't played yet
    Mina and 서연: Mina takes 3 stones → Mina takes 2 stones
    """
}

test "a late slip shows the later games that are judged differently" {
  book = book_with_streak().after(:record(game(6, jun, mina, :black, 1)))
  expect previewed(book, :record(game(2, mina, jun, :white))) == """
    Change
    Add: 2026-12-02 16:00 Mina (B) v Jun (W), no stones, komi 6.5, W+R
    Ladder: even. Counts for streak and promotion.
    Replayed 3 later games.

    Promotions
    Jun: 1 of 3 toward 19k → 2 of 3 toward 19k

    Handicaps
    Mina and Jun: Jun takes Black → even
      streak: Jun 1 of 3 → no streak

    Other games, judged again
    2026-12-06 16:00 Jun (B) v Mina (W), no stones, komi 0.5, B+R
      was: Ladder: Jun takes Black. Counts for streak and promotion.
      now: Ladder: even. Counts for promotion, not streak.
    """
}

test "a correction warns that an announced promotion loses its support" {
  change = Change.correct(2, game(5, mina, jun, :white))
  warning = "Mina's announced 19k stands, but is 1 qualifying win short"
  expect previewed(book_with_announcement(), change).contains(warning)

  unannounced = previewed(book_with_streak(), change)
  expect unannounced.contains("Mina no longer earns 19k") and not unannounced.contains("stands")
}

test "a win that makes up the shortfall says so, and a withdrawal doesn't" {
  book = book_with_announcement().after(:remove(0))
  expect previewed(book, :record(game(9, mina, jun, :black)))
    .contains("19k is supported by the games again")
  expect previewed(book, :withdraw(mina)) == "Change\nWithdraw Mina's promotion to 19k"
}

test "a late win brings a promotion forward" {
  text = previewed(book_with_streak(), :record(game(2, mina, jun, :black)))
  expect text.contains("Mina earns 19k on 2026-12-03 16:00, not 2026-12-05 16:00")
}

test "a pair's first game is shown even if it counts for nothing, since it fixes their handicap" {
  text = previewed(book_with([]), :record(game(1, mina, jun, :black, 5)))
  expect text.contains("Mina and Jun: even, as before\n  streak: no games yet → no streak")
}
