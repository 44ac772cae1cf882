// A preview's lines about the pairs whose handicap or streak changes.
import ./academy { Academy }
import ./line { Line }
import ./slip { PupilId }

pub spec fn handicap_moves(
  before: Academy,
  after: Academy,
  pupil: PupilId,
  opponent: PupilId,
) -> Bool {
  before.standings.pair(pupil, opponent).step != after.standings.pair(pupil, opponent).step
}

pub spec fn attends(academy: Academy, id: PupilId) -> Bool {
  academy.book.pupils.get(id) is some(pupil) and pupil.profile.is_attending
}

pub data HandicapLines {
  established: List<Line>,
  // For the pairs that still go by their ranks.
  first_games: List<Line>,
}

pub fn handicap_changes(before: Academy, after: Academy) -> HandicapLines {
  claim every pupil in 0..before.book.pupils.size {
    every opponent in pupil + 1..before.book.pupils.size {
      if handicap_moves(before, after, pupil, opponent) {
        if is_established_in_either(before, after, pupil, opponent) {
          result.established.has(handicap_line(before, after, pupil, opponent))
        } else if attends(after, pupil) and attends(after, opponent) {
          result.first_games.has(first_game_line(before, after, pupil, opponent))
        }
      }
    }
  }

  var established = List<Line>(), first_games = List<Line>()
  pairs = changed_pairs(before, after)
  for at, (pupil, opponent) in pairs {
    // Each pair so far has its line, if it needs one.
    invariant every done in pairs[..at] {
      (one, other) = done
      if is_established_in_either(before, after, one, other) {
        established.has(handicap_line(before, after, one, other))
      } else if attends(after, one) and attends(after, other) {
        first_games.has(first_game_line(before, after, one, other))
      }
    }

    if is_established_in_either(before, after, pupil, opponent) {
      established.push(handicap_line(before, after, pupil, opponent))
      (was, now) = (before.streak_text(pupil, opponent), after.streak_text(pupil, opponent))
      if was != now { established.push(Line { text: "  streak: {was} → {now}" }) }
    } else if [pupil, opponent].all(id => after.book.pupils[id].profile.is_attending) {
      first_games.push(first_game_line(before, after, pupil, opponent))
    }
  }

  HandicapLines { established, first_games }
}

fn changed_pairs(before: Academy, after: Academy) -> List<(PupilId, PupilId)> {
  claim every one in 0..before.book.pupils.size {
    every other in one + 1..before.book.pupils.size {
      if handicap_moves(before, after, one, other) { result.has((one, other)) }
    }
  }

  was = before.standings
  now = after.standings
  var pairs = List<(PupilId, PupilId)>()
  for pupil in 0..before.book.pupils.size {
    for opponent in pupil + 1..before.book.pupils.size {
      invariant every one in 0..=pupil {
        every other in one + 1..before.book.pupils.size {
          if (one < pupil or other < opponent) and handicap_moves(before, after, one, other) {
            pairs.has((one, other))
          }
        }
      }

      has_changed = was.pairing(pupil, opponent) != now.pairing(pupil, opponent)
        or was.is_established(pupil, opponent) != now.is_established(pupil, opponent)

      if has_changed { pairs.push((pupil, opponent)) }
    }
  }

  pairs
}

pub fn is_established_in_either(
  before: Academy,
  after: Academy,
  pupil: PupilId,
  opponent: PupilId,
) -> Bool {
  // This includes a pair whose only game is being added or removed.
  claim result == any academy in [before, after] {
    academy.standings.established_pair(pupil, opponent) is not none
  }

  before.standings.is_established(pupil, opponent)
    or after.standings.is_established(pupil, opponent)
}

pub fn handicap_line(before: Academy, after: Academy, pupil: PupilId, opponent: PupilId) -> Line {
  // A move names both pupils, and ends with their old handicap and their new one.
  claim result.text.starts_with("{after.book.name(pupil)} and {after.book.name(opponent)}")
  claim if handicap_moves(before, after, pupil, opponent) {
    result.text.ends_with(
      "{before.handicap_text(pupil, opponent)} → {after.handicap_text(pupil, opponent)}"
    )
  }

  pair = "{after.book.name(pupil)} and {after.book.name(opponent)}"
  now = after.handicap_text(pupil, opponent)
  was_step = before.standings.pairing(pupil, opponent).step
  if was_step == after.standings.pairing(pupil, opponent).step {
    return Line { text: "{pair}: {now}, as before" }
  }

  Line { text: "{pair}: {before.handicap_text(pupil, opponent)} → {now}", tone: :good }
}

pub fn first_game_line(before: Academy, after: Academy, pupil: PupilId, opponent: PupilId) -> Line {
  Line { ..handicap_line(before, after, pupil, opponent), tone: :plain }
}
