// Whole previews. The tests of each kind of line are beside the module that writes it.
import ./book { Book }
import ./decision { Decision }
import ./edits { Edit, saves }
import ./samples {
  book_with, book_with_streak, class_of_three, game, handicap_at, jun, mina, regrade_at,
}

pub fn previewed(book: Book, change: Change) -> Text {
  Preview(Academy(book), change).lines.value.map(line => line.text).join("\n").trim()
}

test "a third win shows the new handicap and the promotion" {
  book = book_with([game(1, mina, jun, :black), game(3, mina, jun, :black)])
  expect previewed(book, :record(game(5, mina, jun, :black))) == """
    Change
    Add: 2026-12-05 16:00 Mina (B) v Jun (W), no stones, komi 6.5, B+R
    Ladder: even. Counts for streak and promotion.

    Promotions
    Mina: 2 of 3 toward 19k → 0 of 3 toward 18k
    Mina earns 19k on 2026-12-05 16:00

    Handicaps
    Mina and Jun: even → Jun takes Black
      streak: Mina 2 of 3 → no streak

    Pairs that haven't played yet
    Mina and 서연: Mina takes 3 stones → Mina takes 2 stones
    """
}

test "a late slip shows the later games that are judged differently" {
  book = book_with_streak().after(:record(game(6, jun, mina, :black, 1)))
  expect previewed(book, :record(game(2, mina, jun, :white))) == """
    Change
    Add: 2026-12-02 16:00 Mina (B) v Jun (W), no stones, komi 6.5, W+R
    Ladder: even. Counts for streak and promotion.
    Replayed 3 later games.

    Promotions
    Jun: 1 of 3 toward 19k → 2 of 3 toward 19k

    Handicaps
    Mina and Jun: Jun takes Black → even
      streak: Jun 1 of 3 → no streak

    Other games, judged again
    2026-12-06 16:00 Jun (B) v Mina (W), no stones, komi 0.5, B+R
      was: Ladder: Jun takes Black. Counts for streak and promotion.
      now: Ladder: even. Counts for promotion, not streak.
    """
}

test "a regrade shows the rank that's held, and all that follows from it" {
  regrade = Decision { ..regrade_at("15:00", mina, "15k"), reason: "placed too low" }
  expect previewed(class_of_three(["13:00", "14:00"]), :decide(regrade)) == """
    Change
    Add: 2027-01-04 15:00 Mina is regraded to 15k
      reason: placed too low

    Ranks held
    Mina: 20k → 15k

    Promotions
    Mina: 2 of 8 toward 19k → 0 of 8 toward 14k

    Handicaps
    Mina and Jun: even → Jun takes 5 stones
      streak: Mina 2 of 3 → no streak

    Pairs that haven't played yet
    Mina and Hana: even → Hana takes 5 stones
    """
}

test "a set handicap shows its own pair, and nothing else" {
  expect previewed(class_of_three([]), :decide(handicap_at("13:00", jun, mina, 3))) == """
    Change
    Add: 2027-01-04 13:00 Jun takes 3 stones from Mina

    Handicaps
    Mina and Jun: even → Jun takes 3 stones
      streak: no games yet → no streak
    """
}

test "a decision changes no slip or announcement, and no earlier game's ruling" (
  edits: List<Edit>,
) {
  for saved in saves(edits) {
    var times = List<Int>()
    if saved.change.new_decision() is some(decision) { times.push(decision.from.minutes) }
    if saved.change.target_decision() is some(index) {
      times.push(saved.before.decisions.entries[index].from.minutes)
    }

    earliest = times.min() else continue
    expect saved.after.history == saved.before.history and saved.after.pupils == saved.before.pupils
    earlier = saved.before.history.slips.count(slip => slip.played.minutes < earliest)
    expect saved.after.standings().rulings[..earlier] == saved.before.standings().rulings[..earlier]
  }
}

test "a decision in the past says how many games it replays, as a late slip does" {
  book = class_of_three(["13:00", "14:00", "15:00"])
  expect previewed(book, :decide(regrade_at("14:00", mina, "15k")))
    .contains("Replayed 2 later games.")
}
