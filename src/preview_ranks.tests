import ./book { Book, Change }
import ./decision { Decision }
import ./edits { Edit, Game, Saved, class_size, saves, saves_from }
import ./ladder { Rules }
import ./preview { previewed }
import ./pupil { Profile }
import ./rank { parse_rank }
import ./samples {
  book_with, book_with_announcement, book_with_streak, class_of_three, december, game, game_at,
  handicap_at, jun, mina, regrade_at,
}
import ./seoul_time { SeoulTime }

// Mina has earned 19k at 14:00, with two wins, and it has been announced.
fn announced_class() -> Book {
  class_of_three(["13:00", "14:00"], 2).after(:announce(mina, december(35).date()))
}

// Ranks held

test "giving a regrade to another pupil shows both of their ranks" {
  book = class_of_three([]).after(:decide(regrade_at("15:00", mina, "15k")))
  text = previewed(book, :correct_decision(0, regrade_at("15:00", jun, "15k")))
  expect text.contains("Ranks held\nMina: 15k → 20k\nJun: 20k → 15k\n")
}

// Matches a line such as "Mina: 19k → 25k", whoever it's about.
fn is_held_line(line: Str) -> Bool {
  (start, some(now)) = line.cut_text(" → ") else return false
  parse_rank(now) is not none and parse_rank(start.cut_last(' ').1 else "") is not none
}

test "a preview gives each held rank that changes once, and no other" (edits: List<Edit>) {
  for saved in saves(edits) {
    var expected = List<Text>()
    for pupil in 0..saved.before.pupils.size {
      (was, now) = (saved.before.held_rank(pupil), saved.after.held_rank(pupil))
      if was == now { continue }
      expected.push("{saved.after.name(pupil)}: {rank_text(was)} → {rank_text(now)}")
    }

    shown = previewed(saved.before, saved.change).lines().filter(is_held_line).join("\n")
    expect shown == expected.join("\n")
  }
}

// Promotions that are earned, lost or dated differently

test "a late win brings a promotion forward" {
  text = previewed(book_with_streak(), :record(game(2, mina, jun, :black)))
  expect text.contains("Mina earns 19k on 2026-12-03 16:00, not 2026-12-05 16:00")
}

fn promotion_lines(book: Book, change: Change, name: Str) -> List<Text> {
  previewed(book, change)
    .lines()
    .filter(
      line => line.starts_with("{name} earns ") or line.starts_with("{name} no longer earns ")
    )
    .map(line => "{line}")
}

// Mina is regraded to 20k at 15:00, and then beats Jun at these times.
fn regraded_class(wins: [Str]) -> Book {
  var book = announced_class().after(:decide(regrade_at("15:00", mina, "20k")))
  for clock in wins {
    book = book.after(:record(game_at(clock, mina, jun, :black)))
  }

  book
}

test "of a rank that's earned twice, just the one that's lost or gained is reported" {
  book = regraded_class(["16:00", "17:00"])
  expect book.standings().progress[mina].promotions.map(it => earns_text("Mina", it))
    == ["Mina earns 19k on 2027-01-04 14:00", "Mina earns 19k on 2027-01-04 17:00"]
  expect book.name_and_rank(mina) == "Mina, 19k" and Academy(book).rank_status(mina) == :settled

  text = previewed(book, :remove(3))
  expect text.contains("Mina no longer earns 19k on 2027-01-04 17:00")
  expect text.contains("announced 19k stands, but is 1 qualifying win short")
    and not text.contains("14:00")

  expect promotion_lines(book, :decide(handicap_at("12:00", mina, jun, 0)), "Mina").is_empty()
  expect promotion_lines(book, :remove(0), "Mina")
    == ["Mina no longer earns 19k on 2027-01-04 14:00"]
  expect promotion_lines(regraded_class(["16:00"]), :record(book.history.slips[3]), "Mina")
    == ["Mina earns 19k on 2027-01-04 17:00"]
}

test "one change can lose the first of the two, and redate the second" {
  book = regraded_class(["16:00", "17:00", "18:00"])
  (change, clock) = each(
    (Change.set_rules(Rules { wins_to_promote: 3 }), "18:00"),
    (Change.correct_decision(0, regrade_at("13:30", mina, "20k")), "16:00"),
  )

  expect promotion_lines(book, change, "Mina").filter(line => line.contains("19k")) == [
    "Mina earns 19k on 2027-01-04 {clock}, not 2027-01-04 17:00",
    "Mina no longer earns 19k on 2027-01-04 14:00",
  ]
}

// Mina earns 19k on 5 December, is regraded to 20k the next day, and earns 19k again on the 11th.
fn book_with_rank_earned_twice() -> Book {
  regrade = Decision { ..regrade_at("16:00", mina, "20k"), from: december(6) }
  book_with([1, 3, 5, 7, 9, 11].map(day => game(day, mina, jun, :black))).after(:decide(regrade))
}

fn regrade_times(book: Book, pupil: PupilId) -> List<Int> {
  book.decisions.entries
    .filter(it => it.rank_for(pupil) is not none)
    .map(it => Int(it.from.minutes))
}

// A promotion is known by its rank, and by how many regrades came before it.
fn promotion_dates(book: Book, pupil: PupilId) -> Map<(Int, Int), SeoulTime> {
  times = regrade_times(book, pupil)
  Map.of(book.standings().progress[pupil].promotions, it => {
    ((Int(it.rank), Int(times.count(time => time <= it.earned.minutes))), it.earned)
  })
}

// Reads a line with two dates as one promotion that's earned and one that's lost.
fn check_each_is_named_once(saved: Saved, pupil: PupilId, shown: [Text]) {
  name = saved.after.name(pupil)
  var named = List<Text>()
  for line in shown {
    (first, old_date) = line.cut_text(", not ")
    named.push(first)
    if old_date is some(date) {
      named.push("{name} no longer earns {first.words().list()[2]} on {date}")
    }
  }

  was = saved.before.standings().progress[pupil].promotions
    .map(it => "{rank_text(it.rank)} on {it.earned}")
  now = saved.after.standings().progress[pupil].promotions
    .map(it => "{rank_text(it.rank)} on {it.earned}")
  gained = now.filter(it => not was.has(it)).map(it => "{name} earns {it}")
  lost = was.filter(it => not now.has(it)).map(it => "{name} no longer earns {it}")
  expect named.sorted() == (gained + lost).sorted()
}

fn check_promotion_lines(edits: [Edit]) {
  for saved in saves(edits) + saves_from(book_with_rank_earned_twice(), edits) {
    for pupil in 0..class_size {
      name = saved.after.name(pupil)
      shown = promotion_lines(saved.before, saved.change, name)
      check_each_is_named_once(saved, pupil, shown)

      // Counting regrades identifies a promotion only if the change leaves them where they were.
      times = regrade_times(saved.before, pupil)
      if times != regrade_times(saved.after, pupil) { continue }
      (was, now) = (promotion_dates(saved.before, pupil), promotion_dates(saved.after, pupil))
      var expected = List<Text>()
      for key in Set.of(was.keys() + now.keys()) {
        rank = rank_text(key.0)
        match (was.get(key), now.get(key)) {
          (none, some(on)) => expected.push("{name} earns {rank} on {on}")
          (some(on), none) => expected.push("{name} no longer earns {rank} on {on}")
          (some(earlier), some(on)) if on != earlier =>
            expected.push("{name} earns {rank} on {on}, not {earlier}")
          else => {}
        }
      }

      expect shown.sorted().join("\n") == expected.sorted().join("\n")
    }
  }
}

test "a preview gives each promotion that changes, and no other" (edits: List<Edit>) {
  check_promotion_lines(edits)
}

test "a rank's second date isn't taken for a change to its first" {
  even = Game { day: 1, black: mina, seats_away: 1, winner: :white, step: 0 }
  check_promotion_lines([:set_rules(1, 1), :decide(:regrade(2, mina, 0)), :decide(:handicap(even))])
}

// What supports an announced rank

test "a correction warns that an announced promotion loses its support" {
  change = Change.correct(2, game(5, mina, jun, :white))
  warning = "Mina's announced 19k stands, but is 1 qualifying win short"
  expect previewed(book_with_announcement(), change).contains(warning)

  unannounced = previewed(book_with_streak(), change)
  expect unannounced.contains("Mina no longer earns 19k") and not unannounced.contains("stands")
}

test "a win that makes up the shortfall says so, and a withdrawal doesn't" {
  book = book_with_announcement().after(:remove(0))
  expect previewed(book, :record(game(9, mina, jun, :black)))
    .contains("19k is supported by the games again")
  expect previewed(book, :withdraw(mina))
    == "Change\nWithdraw Mina's promotion to 19k\n\nRanks held\nMina: 19k → 20k"
}

test "an announced rank stands above a regrade, and its withdrawal shows the whole drop" {
  change = Change.decide(regrade_at("15:00", mina, "22k"))
  text = previewed(announced_class(), change)
  expect text.contains("Mina's announced 19k stands, but is 6 qualifying wins short")
  expect not text.contains("Ranks held") and not text.contains("no longer earns")

  book = announced_class().after(change)
  expect previewed(book, :withdraw(mina)).ends_with("Ranks held\nMina: 19k → 22k")
  expect previewed(book, :decide(regrade_at("16:00", mina, "19k")))
    .contains("Mina's announced 19k is supported by a regrade")
}

// Goes through the pupil's record in order of time, for what last brought them to this rank.
fn what_gave(book: Book, pupil: PupilId, rank: Int) -> Str? {
  var steps = List<(Int, Int, Str)>()
  steps.push((Int.min_value(), book.pupils[pupil].profile.starting_rank, "the starting rank"))
  for decision in book.decisions.entries {
    if decision.rank_for(pupil) is some(given) {
      steps.push((decision.from.minutes, given, "a regrade"))
    }
  }

  for promotion in book.standings().progress[pupil].promotions {
    steps.push((promotion.earned.minutes, promotion.rank, "the games again"))
  }

  var cause: Str? = none
  for (_, reached, source) in steps.sorted_by(step => step.0) {
    if reached < rank { cause = none }
    if reached == rank { cause = source }
  }

  cause
}

fn check_support_lines(saved: Saved) {
  lines = previewed(saved.before, saved.change).lines()
  for pupil in 0..class_size {
    held = saved.before.held_rank(pupil)
    is_made_up = saved.after.held_rank(pupil) == held
      and saved.before.standings().progress[pupil].rank < held
      and saved.after.standings().progress[pupil].rank >= held

    start = "{saved.after.name(pupil)}'s announced {rank_text(held)} is supported by "
    named = lines.filter_map(line => line.strip_prefix(start))
    expect named.size == Int(is_made_up)
    if is_made_up { expect named[0] == what_gave(saved.after, pupil, held) }
  }
}

test "a preview says what really supports an announced rank, just when it stops being short" (
  edits: List<Edit>,
) {
  // Mina's 19k is a win short, or is above a regrade that a starting rank of 19k can't make up for.
  short = book_with_announcement().after(:remove(0))
  regraded =
    short.after(:decide(Decision { ..regrade_at("16:00", mina, "20k"), from: december(2) }))
  raised = regraded.after(:amend(mina, Profile { name: "Mina", starting_rank: 11 }))
  for first in [short, regraded, raised] {
    for saved in saves_from(first, edits) + edits.flat_map(one => saves_from(first, [one])) {
      check_support_lines(saved)
    }
  }
}
