import ./book { Book }
import ./decision { Decision }
import ./edits { Edit, Game, Saved, class_size, saves, saves_from }
import ./ladder { Rules }
import ./pupil { Profile }
import ./rank { parse_rank }
import ./samples {
  book_with, book_with_announcement, book_with_streak, class_of_three, december, game, game_at,
  handicap_at, jun, mina, regrade_at, seoyeon,
}
import ./seoul_time { SeoulTime }

fn previewed(book: Book, change: Change) -> Text {
  Preview(Academy(book), change).lines.value.map(line => line.text).join("\n").trim()
}

test "a third win shows the new handicap and the promotion" {
  book = book_with([game(1, mina, jun, :black), game(3, mina, jun, :black)])
  expect previewed(book, :record(game(5, mina, jun, :black))) == """
    Change
    Add: 2026-12-05 16:00 Mina (B) v Jun (W), no stones, komi 6.5, B+R
    Ladder: even. Counts for streak and promotion.

    Promotions
    Mina: 2 of 3 toward 19k → 0 of 3 toward 18k
    Mina earns 19k on 2026-12-05 16:00

    Handicaps
    Mina and Jun: even → Jun takes Black
      streak: Mina 2 of 3 → no streak

    Pairs that haven't played yet
    Mina and 서연: Mina takes 3 stones → Mina takes 2 stones
    """
}

test "a late slip shows the later games that are judged differently" {
  book = book_with_streak().after(:record(game(6, jun, mina, :black, 1)))
  expect previewed(book, :record(game(2, mina, jun, :white))) == """
    Change
    Add: 2026-12-02 16:00 Mina (B) v Jun (W), no stones, komi 6.5, W+R
    Ladder: even. Counts for streak and promotion.
    Replayed 3 later games.

    Promotions
    Jun: 1 of 3 toward 19k → 2 of 3 toward 19k

    Handicaps
    Mina and Jun: Jun takes Black → even
      streak: Jun 1 of 3 → no streak

    Other games, judged again
    2026-12-06 16:00 Jun (B) v Mina (W), no stones, komi 0.5, B+R
      was: Ladder: Jun takes Black. Counts for streak and promotion.
      now: Ladder: even. Counts for promotion, not streak.
    """
}

test "a correction warns that an announced promotion loses its support" {
  change = Change.correct(2, game(5, mina, jun, :white))
  warning = "Mina's announced 19k stands, but is 1 qualifying win short"
  expect previewed(book_with_announcement(), change).contains(warning)

  unannounced = previewed(book_with_streak(), change)
  expect unannounced.contains("Mina no longer earns 19k") and not unannounced.contains("stands")
}

test "a win that makes up the shortfall says so, and a withdrawal doesn't" {
  book = book_with_announcement().after(:remove(0))
  expect previewed(book, :record(game(9, mina, jun, :black)))
    .contains("19k is supported by the games again")
  expect previewed(book, :withdraw(mina))
    == "Change\nWithdraw Mina's promotion to 19k\n\nRanks held\nMina: 19k → 20k"
}

test "a late win brings a promotion forward" {
  text = previewed(book_with_streak(), :record(game(2, mina, jun, :black)))
  expect text.contains("Mina earns 19k on 2026-12-03 16:00, not 2026-12-05 16:00")
}

test "a pair's first game is shown even if it counts for nothing, since it fixes their handicap" {
  text = previewed(book_with([]), :record(game(1, mina, jun, :black, 5)))
  expect text.contains("Mina and Jun: even, as before\n  streak: no games yet → no streak")
}

test "a pupil who has left is shown only against those that they've played" {
  book = book_with_streak()
    .after(:amend(jun, Profile { name: "Jun", starting_rank: 10, is_attending: false }))
    .after(:amend(seoyeon, Profile { name: "서연", starting_rank: 13, is_attending: false }))

  text = previewed(book, :remove(0))
  expect text.contains("Mina and Jun: Jun takes Black → even") and not text.contains("서연")
}

fn handicap_words(step: Int, pupil: Str, opponent: Str) -> Text {
  if step < 0 { return handicap_words(-step, opponent, pupil) }
  if step == 0 {
    "even"
  } else if step == 1 {
    "{pupil} takes Black"
  } else {
    "{pupil} takes {step} stones"
  }
}

fn streak_words(book: Book, pupil: PupilId, opponent: PupilId) -> Text {
  if not book.standings().have_played(pupil, opponent) { return "no games yet" }
  streak = book.standings().pairing(pupil, opponent).streak
  if streak < 0 { return streak_words(book, opponent, pupil) }
  if streak == 0 {
    "no streak"
  } else {
    "{book.name(pupil)} {streak} of {book.rules.streak_length}"
  }
}

test "a preview gives each handicap and streak that moves, and no other" (edits: List<Edit>) {
  check_handicap_lines(edits)
}

test "a name can begin with another and a colon" {
  check_handicap_lines([:amend(seoyeon, 0, false), :remove(0), :enroll("서연: "), :set_rules(1, 1)])
}

fn check_handicap_lines(edits: [Edit]) {
  for saved in saves(edits) {
    lines = previewed(saved.before, saved.change).lines()
    (before, after) = (saved.before.standings(), saved.after.standings())
    for (pupil, opponent) in [(0, 1), (0, 2), (0, 3), (1, 2), (1, 3), (2, 3)] {
      (one, other) = (saved.after.name(pupil), saved.after.name(opponent))
      (was, now) = (before.pairing(pupil, opponent), after.pairing(pupil, opponent))
      (had_met, have_met) =
        (before.have_played(pupil, opponent), after.have_played(pupil, opponent))
      both_attend = [pupil, opponent].all(id => saved.after.pupils[id].profile.is_attending)
      newcomers = saved.after.pupils[class_size..]
      found = lines.find_where(line => {
        line.starts_with("{one} and {other}: ")
          and not newcomers.any(added => line.starts_with("{one} and {added.profile.name}: "))
      })

      expect (found is not none)
        == (had_met != have_met or (was != now and (have_met or both_attend)))

      at = found else continue
      (from, to) = (handicap_words(was.step, one, other), handicap_words(now.step, one, other))
      expect lines[at]
        == "{one} and {other}: " + if from == to { "{to}, as before" } else { "{from} → {to}" }
      if was.streak != now.streak {
        old_streak = streak_words(saved.before, pupil, opponent)
        expect lines[at + 1]
          == "  streak: {old_streak} → {streak_words(saved.after, pupil, opponent)}"
      }
    }
  }
}

// Mina earns 19k on 5 December, is regraded to 20k the next day, and earns 19k again on the 11th.
fn book_with_rank_earned_twice() -> Book {
  regrade = Decision { ..regrade_at("16:00", mina, "20k"), from: december(6) }
  book_with([1, 3, 5, 7, 9, 11].map(day => game(day, mina, jun, :black))).after(:decide(regrade))
}

fn regrade_times(book: Book, pupil: PupilId) -> List<Int> {
  book.decisions.entries
    .filter(it => it.rank_for(pupil) is not none)
    .map(it => Int(it.from.minutes))
}

fn promotion_lines(book: Book, change: Change, name: Str) -> List<Text> {
  previewed(book, change)
    .lines()
    .filter(
      line => line.starts_with("{name} earns ") or line.starts_with("{name} no longer earns ")
    )
    .map(line => "{line}")
}

// A promotion is known by its rank, and by how many regrades came before it.
fn promotion_dates(book: Book, pupil: PupilId) -> Map<(Int, Int), SeoulTime> {
  times = regrade_times(book, pupil)
  Map.of(book.standings().progress[pupil].promotions, it => {
    ((Int(it.rank), Int(times.count(time => time <= it.earned.minutes))), it.earned)
  })
}

test "a preview gives each promotion that changes, and no other" (edits: List<Edit>) {
  check_promotion_lines(edits)
}

test "a rank's second date isn't taken for a change to its first" {
  even = Game { day: 1, black: mina, seats_away: 1, winner: :white, step: 0 }
  check_promotion_lines([:set_rules(1, 1), :decide(:regrade(2, mina, 0)), :decide(:handicap(even))])
}

fn check_promotion_lines(edits: [Edit]) {
  for saved in saves(edits) + saves_from(book_with_rank_earned_twice(), edits) {
    for pupil in 0..class_size {
      name = saved.after.name(pupil)
      shown = promotion_lines(saved.before, saved.change, name)
      check_each_is_named_once(saved, pupil, shown)

      // Counting regrades identifies a promotion only if the change leaves them where they were.
      times = regrade_times(saved.before, pupil)
      if times != regrade_times(saved.after, pupil) { continue }
      (was, now) = (promotion_dates(saved.before, pupil), promotion_dates(saved.after, pupil))
      var expected = List<Text>()
      for key in Set.of(was.keys() + now.keys()) {
        rank = rank_text(key.0)
        match (was.get(key), now.get(key)) {
          (none, some(on)) => expected.push("{name} earns {rank} on {on}")
          (some(on), none) => expected.push("{name} no longer earns {rank} on {on}")
          (some(earlier), some(on)) if on != earlier =>
            expected.push("{name} earns {rank} on {on}, not {earlier}")
          else => {}
        }
      }

      expect shown.sorted().join("\n") == expected.sorted().join("\n")
    }
  }
}

// Reads a line with two dates as one promotion that's earned and one that's lost.
fn check_each_is_named_once(saved: Saved, pupil: PupilId, shown: [Text]) {
  name = saved.after.name(pupil)
  var named = List<Text>()
  for line in shown {
    (first, old_date) = line.cut_text(", not ")
    named.push(first)
    if old_date is some(date) {
      named.push("{name} no longer earns {first.words().list()[2]} on {date}")
    }
  }

  was = saved.before.standings().progress[pupil].promotions
    .map(it => "{rank_text(it.rank)} on {it.earned}")
  now = saved.after.standings().progress[pupil].promotions
    .map(it => "{rank_text(it.rank)} on {it.earned}")
  gained = now.filter(it => not was.has(it)).map(it => "{name} earns {it}")
  lost = was.filter(it => not now.has(it)).map(it => "{name} no longer earns {it}")
  expect named.sorted() == (gained + lost).sorted()
}

test "a regrade shows the rank that's held, and all that follows from it" {
  regrade = Decision { ..regrade_at("15:00", mina, "15k"), reason: "placed too low" }
  expect previewed(class_of_three(["13:00", "14:00"]), :decide(regrade)) == """
    Change
    Add: 2027-01-04 15:00 Mina is regraded to 15k
      reason: placed too low

    Ranks held
    Mina: 20k → 15k

    Promotions
    Mina: 2 of 8 toward 19k → 0 of 8 toward 14k

    Handicaps
    Mina and Jun: even → Jun takes 5 stones
      streak: Mina 2 of 3 → no streak

    Pairs that haven't played yet
    Mina and Hana: even → Hana takes 5 stones
    """
}

test "a set handicap shows its own pair, and nothing else" {
  expect previewed(class_of_three([]), :decide(handicap_at("13:00", jun, mina, 3))) == """
    Change
    Add: 2027-01-04 13:00 Jun takes 3 stones from Mina

    Handicaps
    Mina and Jun: even → Jun takes 3 stones
      streak: no games yet → no streak
    """
}

test "giving a regrade to another pupil shows both of their ranks" {
  book = class_of_three([]).after(:decide(regrade_at("15:00", mina, "15k")))
  text = previewed(book, :correct_decision(0, regrade_at("15:00", jun, "15k")))
  expect text.contains("Ranks held\nMina: 15k → 20k\nJun: 20k → 15k\n")
}

// Mina has earned 19k at 14:00, with two wins, and it has been announced.
fn announced_class() -> Book {
  class_of_three(["13:00", "14:00"], 2).after(:announce(mina, december(35).date()))
}

test "an announced rank stands above a regrade, and its withdrawal shows the whole drop" {
  change = Change.decide(regrade_at("15:00", mina, "22k"))
  text = previewed(announced_class(), change)
  expect text.contains("Mina's announced 19k stands, but is 6 qualifying wins short")
  expect not text.contains("Ranks held") and not text.contains("no longer earns")

  book = announced_class().after(change)
  expect previewed(book, :withdraw(mina)).ends_with("Ranks held\nMina: 19k → 22k")
  expect previewed(book, :decide(regrade_at("16:00", mina, "19k")))
    .contains("Mina's announced 19k is supported by a regrade")
}

test "a decision changes no slip or announcement, and no earlier game's ruling" (
  edits: List<Edit>,
) {
  for saved in saves(edits) {
    var times = List<Int>()
    if saved.change.new_decision() is some(decision) { times.push(decision.from.minutes) }
    if saved.change.target_decision() is some(index) {
      times.push(saved.before.decisions.entries[index].from.minutes)
    }

    earliest = times.min() else continue
    expect saved.after.history == saved.before.history and saved.after.pupils == saved.before.pupils
    earlier = saved.before.history.slips.count(slip => slip.played.minutes < earliest)
    expect saved.after.standings().rulings[..earlier] == saved.before.standings().rulings[..earlier]
  }
}

// Mina is regraded to 20k at 15:00, and then beats Jun at these times.
fn regraded_class(wins: [Str]) -> Book {
  var book = announced_class().after(:decide(regrade_at("15:00", mina, "20k")))
  for clock in wins {
    book = book.after(:record(game_at(clock, mina, jun, :black)))
  }

  book
}

test "of a rank that's earned twice, just the one that's lost or gained is reported" {
  book = regraded_class(["16:00", "17:00"])
  expect book.standings().progress[mina].promotions.map(it => earns_text("Mina", it))
    == ["Mina earns 19k on 2027-01-04 14:00", "Mina earns 19k on 2027-01-04 17:00"]
  expect book.name_and_rank(mina) == "Mina, 19k" and Academy(book).rank_status(mina) == :settled

  text = previewed(book, :remove(3))
  expect text.contains("Mina no longer earns 19k on 2027-01-04 17:00")
  expect text.contains("announced 19k stands, but is 1 qualifying win short")
    and not text.contains("14:00")

  expect promotion_lines(book, :decide(handicap_at("12:00", mina, jun, 0)), "Mina").is_empty()
  expect promotion_lines(book, :remove(0), "Mina")
    == ["Mina no longer earns 19k on 2027-01-04 14:00"]
  expect promotion_lines(regraded_class(["16:00"]), :record(book.history.slips[3]), "Mina")
    == ["Mina earns 19k on 2027-01-04 17:00"]
}

test "one change can lose the first of the two, and redate the second" {
  book = regraded_class(["16:00", "17:00", "18:00"])
  (change, clock) = each(
    (Change.set_rules(Rules { wins_to_promote: 3 }), "18:00"),
    (Change.correct_decision(0, regrade_at("13:30", mina, "20k")), "16:00"),
  )

  expect promotion_lines(book, change, "Mina").filter(line => line.contains("19k")) == [
    "Mina earns 19k on 2027-01-04 {clock}, not 2027-01-04 17:00",
    "Mina no longer earns 19k on 2027-01-04 14:00",
  ]
}

test "a decision in the past says how many games it replays, as a late slip does" {
  book = class_of_three(["13:00", "14:00", "15:00"])
  expect previewed(book, :decide(regrade_at("14:00", mina, "15k")))
    .contains("Replayed 2 later games.")
}

// Matches a line such as "Mina: 19k → 25k", whoever it's about.
fn is_held_line(line: Str) -> Bool {
  (start, some(now)) = line.cut_text(" → ") else return false
  parse_rank(now) is not none and parse_rank(start.cut_last(' ').1 else "") is not none
}

test "a preview gives each held rank that changes once, and no other" (edits: List<Edit>) {
  for saved in saves(edits) {
    var expected = List<Text>()
    for pupil in 0..saved.before.pupils.size {
      (was, now) = (saved.before.held_rank(pupil), saved.after.held_rank(pupil))
      if was == now { continue }
      expected.push("{saved.after.name(pupil)}: {rank_text(was)} → {rank_text(now)}")
    }

    shown = previewed(saved.before, saved.change).lines().filter(is_held_line).join("\n")
    expect shown == expected.join("\n")
  }
}

// Goes through the pupil's record in order of time, for what last brought them to this rank.
fn what_gave(book: Book, pupil: PupilId, rank: Int) -> Str? {
  var steps = List<(Int, Int, Str)>()
  steps.push((Int.min_value(), book.pupils[pupil].profile.starting_rank, "the starting rank"))
  for decision in book.decisions.entries {
    if decision.rank_for(pupil) is some(given) {
      steps.push((decision.from.minutes, given, "a regrade"))
    }
  }

  for promotion in book.standings().progress[pupil].promotions {
    steps.push((promotion.earned.minutes, promotion.rank, "the games again"))
  }

  var cause: Str? = none
  for (_, reached, source) in steps.sorted_by(step => step.0) {
    if reached < rank { cause = none }
    if reached == rank { cause = source }
  }

  cause
}

test "a preview says what really supports an announced rank, just when it stops being short" (
  edits: List<Edit>,
) {
  // Mina's 19k is a win short, or is above a regrade that a starting rank of 19k can't make up for.
  short = book_with_announcement().after(:remove(0))
  regraded =
    short.after(:decide(Decision { ..regrade_at("16:00", mina, "20k"), from: december(2) }))
  raised = regraded.after(:amend(mina, Profile { name: "Mina", starting_rank: 11 }))
  for first in [short, regraded, raised] {
    for saved in saves_from(first, edits) + edits.flat_map(one => saves_from(first, [one])) {
      check_support_lines(saved)
    }
  }
}

fn check_support_lines(saved: Saved) {
  lines = previewed(saved.before, saved.change).lines()
  for pupil in 0..class_size {
    held = saved.before.held_rank(pupil)
    is_made_up = saved.after.held_rank(pupil) == held
      and saved.before.standings().progress[pupil].rank < held
      and saved.after.standings().progress[pupil].rank >= held

    start = "{saved.after.name(pupil)}'s announced {rank_text(held)} is supported by "
    named = lines.filter_map(line => line.strip_prefix(start))
    expect named.size == Int(is_made_up)
    if is_made_up { expect named[0] == what_gave(saved.after, pupil, held) }
  }
}
