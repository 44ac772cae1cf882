import ./book { Book }
import ./edits { Edit, class_size, saves }
import ./preview { previewed }
import ./pupil { Profile }
import ./samples { book_with, book_with_streak, game, jun, mina, seoyeon }

test "a pair's first game is shown even if it counts for nothing, since it fixes their handicap" {
  text = previewed(book_with([]), :record(game(1, mina, jun, :black, 5)))
  expect text.contains("Mina and Jun: even, as before\n  streak: no games yet → no streak")
}

test "a pupil who has left is shown only against those that they've played" {
  book = book_with_streak()
    .after(:amend(jun, Profile { name: "Jun", starting_rank: 10, is_attending: false }))
    .after(:amend(seoyeon, Profile { name: "서연", starting_rank: 13, is_attending: false }))

  text = previewed(book, :remove(0))
  expect text.contains("Mina and Jun: Jun takes Black → even") and not text.contains("서연")
}

fn handicap_words(step: Int, pupil: Str, opponent: Str) -> Text {
  if step < 0 { return handicap_words(-step, opponent, pupil) }
  if step == 0 {
    "even"
  } else if step == 1 {
    "{pupil} takes Black"
  } else {
    "{pupil} takes {step} stones"
  }
}

fn streak_words(book: Book, pupil: PupilId, opponent: PupilId) -> Text {
  if not book.standings().is_established(pupil, opponent) { return "no games yet" }
  streak = book.standings().pairing(pupil, opponent).streak
  if streak < 0 { return streak_words(book, opponent, pupil) }
  if streak == 0 {
    "no streak"
  } else {
    "{book.name(pupil)} {streak} of {book.rules.streak_length}"
  }
}

fn check_handicap_lines(edits: [Edit]) {
  for saved in saves(edits) {
    lines = previewed(saved.before, saved.change).lines()
    (before, after) = (saved.before.standings(), saved.after.standings())
    for (pupil, opponent) in [(0, 1), (0, 2), (0, 3), (1, 2), (1, 3), (2, 3)] {
      (one, other) = (saved.after.name(pupil), saved.after.name(opponent))
      (was, now) = (before.pairing(pupil, opponent), after.pairing(pupil, opponent))
      (was_established, is_established) =
        (before.is_established(pupil, opponent), after.is_established(pupil, opponent))
      both_attend = [pupil, opponent].all(id => saved.after.pupils[id].profile.is_attending)
      newcomers = saved.after.pupils[class_size..]
      found = lines.find_where(line => {
        line.starts_with("{one} and {other}: ")
          and not newcomers.any(added => line.starts_with("{one} and {added.profile.name}: "))
      })

      expect (found is not none)
        == (was_established != is_established or (was != now and (is_established or both_attend)))

      at = found else continue
      (from, to) = (handicap_words(was.step, one, other), handicap_words(now.step, one, other))
      expect lines[at]
        == "{one} and {other}: " + if from == to { "{to}, as before" } else { "{from} → {to}" }
      if was.streak != now.streak {
        old_streak = streak_words(saved.before, pupil, opponent)
        expect lines[at + 1]
          == "  streak: {old_streak} → {streak_words(saved.after, pupil, opponent)}"
      }
    }
  }
}

test "a preview gives each handicap and streak that moves, and no other" (edits: List<Edit>) {
  check_handicap_lines(edits)
}

test "a name can begin with another and a colon" {
  check_handicap_lines([:amend(seoyeon, 0, false), :remove(0), :enroll("서연: "), :set_rules(1, 1)])
}
