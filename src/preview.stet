// Tries a change on a copy of the book, and says what would come of it.
import ./academy { Academy }
import ./book { Change }
import ./line { Line }
import ./preview_change { describe, ruling_changes }
import ./preview_handicaps {
  attends, first_game_line, handicap_changes, handicap_line, handicap_moves,
  is_established_in_either,
}
import ./preview_ranks { held_changes, held_line, promotion_changes, pupil_changes }

pub type Preview {
  pub readonly change: Change,
  pub readonly outcome: Frozen<Academy>,
  pub readonly lines: Frozen<List<Line>>,
}

pub fn Preview.new(before: Academy, take change: Change) -> Preview {
  claim if succeeds {
    before.book.after(change) returns changed and identical(result.outcome.book, changed)
  }

  // Whatever the book accepts can be previewed, and the lines are about that outcome.
  claim if before.book.after(change) succeeds {
    succeeds and result.lines.value == consequences(change, before, result.outcome.value)
  }

  // Nothing changes the rank that anyone holds without a line to say so.
  claim if succeeds {
    every pupil in 0..before.book.pupils.size {
      before.book.held_rank(pupil) == result.outcome.book.held_rank(pupil)
        or result.lines.value.has(held_line(before, result.outcome.value, pupil))
    }
  }

  after = Academy(before.book.after(change))
  lines = consequences(change, before, after)
  Preview { change, outcome: Frozen.of(after), lines: Frozen.of(lines) }
}

fn consequences(change: Change, before: Academy, after: Academy) -> List<Line> {
  // Every handicap that moves is shown, unless the pair has never played and one of them has left.
  claim every pupil in 0..before.book.pupils.size {
    every opponent in pupil + 1..before.book.pupils.size {
      if handicap_moves(before, after, pupil, opponent) {
        if is_established_in_either(before, after, pupil, opponent) {
          result.has(handicap_line(before, after, pupil, opponent))
        } else if attends(after, pupil) and attends(after, opponent) {
          result.has(first_game_line(before, after, pupil, opponent))
        }
      }
    }
  }

  // So is each change to a pupil's promotions. The claims on pupil_changes say which those are.
  claim every pupil in 0..before.book.pupils.size {
    every line in pupil_changes(before, after, pupil) { result.has(line) }
  }

  // So is each change in the rank that a pupil holds.
  claim every pupil in 0..before.book.pupils.size {
    if before.book.held_rank(pupil) != after.book.held_rank(pupil) {
      result.has(held_line(before, after, pupil))
    }
  }

  // A promotion changes the first games of many pairs, so those come last.
  handicaps = handicap_changes(before, after)
  section("Change", describe(change, before, after))
    + section("Ranks held", held_changes(before, after))
    + section("Promotions", promotion_changes(before, after))
    + section("Handicaps", handicaps.established)
    + section("Other games, judged again", ruling_changes(before, after))
    + section("Pairs that haven't played yet", handicaps.first_games)
}

fn section(title: Str, take lines: List<Line>) -> List<Line> {
  claim every line in lines { result.has(line) }

  if lines.is_empty() { return [] }
  [Line { text: title, tone: :heading }] + lines + [Line { text: "" }]
}
