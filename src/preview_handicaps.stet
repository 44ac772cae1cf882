// A preview's lines about the pairs whose handicap or streak changes.
import ./academy { Academy }
import ./line { Line }
import ./slip { PupilId }

pub spec fn handicap_moves(
  before: Academy,
  after: Academy,
  pupil: PupilId,
  opponent: PupilId,
) -> Bool {
  before.standings.pair(pupil, opponent).step != after.standings.pair(pupil, opponent).step
}

pub spec fn attends(academy: Academy, id: PupilId) -> Bool {
  academy.book.pupils.get(id) is some(pupil) and pupil.profile.is_attending
}

pub fn handicap_changes(before: Academy, after: Academy) -> List<Line> {
  claim every pupil in 0..before.book.pupils.size {
    every opponent in pupil + 1..before.book.pupils.size {
      if handicap_moves(before, after, pupil, opponent)
          and have_played(before, after, pupil, opponent) {
        result.has(handicap_line(before, after, pupil, opponent))
      }
    }
  }

  var lines = List<Line>()
  for (pupil, opponent) in changed_pairs(before, after) {
    if not have_played(before, after, pupil, opponent) { continue }
    lines.push(handicap_line(before, after, pupil, opponent))
    (was, now) = (before.streak_text(pupil, opponent), after.streak_text(pupil, opponent))
    if was != now { lines.push(Line { text: "  streak: {was} → {now}" }) }
  }

  lines
}

// A promotion changes many of these, so they come last.
pub fn first_game_changes(before: Academy, after: Academy) -> List<Line> {
  claim every pupil in 0..before.book.pupils.size {
    every opponent in pupil + 1..before.book.pupils.size {
      if handicap_moves(before, after, pupil, opponent)
          and not have_played(before, after, pupil, opponent)
          and attends(after, pupil)
          and attends(after, opponent) {
        result.has(first_game_line(before, after, pupil, opponent))
      }
    }
  }

  var lines = List<Line>()
  pairs = changed_pairs(before, after)
  for at, (pupil, opponent) in pairs {
    // Each pair so far has its line, if it needs one.
    invariant every done in pairs[..at] {
      (one, other) = done
      if attends(after, one)
          and attends(after, other)
          and not have_played(before, after, one, other) {
        lines.has(first_game_line(before, after, one, other))
      }
    }

    is_listed = [pupil, opponent].all(id => after.book.pupils[id].profile.is_attending)
    if is_listed and not have_played(before, after, pupil, opponent) {
      lines.push(first_game_line(before, after, pupil, opponent))
    }
  }

  lines
}

fn changed_pairs(before: Academy, after: Academy) -> List<(PupilId, PupilId)> {
  claim every one in 0..before.book.pupils.size {
    every other in one + 1..before.book.pupils.size {
      if handicap_moves(before, after, one, other) { result.has((one, other)) }
    }
  }

  was = before.standings
  now = after.standings
  var pairs = List<(PupilId, PupilId)>()
  for pupil in 0..before.book.pupils.size {
    for opponent in pupil + 1..before.book.pupils.size {
      invariant every one in 0..=pupil {
        every other in one + 1..before.book.pupils.size {
          if (one < pupil or other < opponent) and handicap_moves(before, after, one, other) {
            pairs.has((one, other))
          }
        }
      }

      has_changed = was.pairing(pupil, opponent) != now.pairing(pupil, opponent)
        or was.have_played(pupil, opponent) != now.have_played(pupil, opponent)

      if has_changed { pairs.push((pupil, opponent)) }
    }
  }

  pairs
}

pub fn have_played(before: Academy, after: Academy, pupil: PupilId, opponent: PupilId) -> Bool {
  // This includes a pair whose only game is being added or removed.
  claim result
    == any academy in [before, after] { academy.standings.played_pair(pupil, opponent) is not none }

  before.standings.have_played(pupil, opponent) or after.standings.have_played(pupil, opponent)
}

pub fn handicap_line(before: Academy, after: Academy, pupil: PupilId, opponent: PupilId) -> Line {
  // A move names both pupils, and ends with their old handicap and their new one.
  claim result.text.starts_with("{after.book.name(pupil)} and {after.book.name(opponent)}")
  claim if handicap_moves(before, after, pupil, opponent) {
    result.text.ends_with(
      "{before.handicap_text(pupil, opponent)} → {after.handicap_text(pupil, opponent)}"
    )
  }

  pair = "{after.book.name(pupil)} and {after.book.name(opponent)}"
  now = after.handicap_text(pupil, opponent)
  was_step = before.standings.pairing(pupil, opponent).step
  if was_step == after.standings.pairing(pupil, opponent).step {
    return Line { text: "{pair}: {now}, as before" }
  }

  Line { text: "{pair}: {before.handicap_text(pupil, opponent)} → {now}", tone: :good }
}

pub fn first_game_line(before: Academy, after: Academy, pupil: PupilId, opponent: PupilId) -> Line {
  Line { ..handicap_line(before, after, pupil, opponent), tone: :plain }
}
