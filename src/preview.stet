// Tries a change on a copy of the book, and says what would come of it.
import ./academy { Academy }
import ./book { Change }
import ./ladder { Promotion }
import ./line { Line }
import ./preview_change { describe, ruling_changes }
import ./rank { rank_text }
import ./slip { PupilId }

pub type Preview {
  pub readonly change: Change,
  pub readonly outcome: Frozen<Academy>,
  pub readonly lines: Frozen<List<Line>>,
}

pub fn Preview.new(before: Academy, take change: Change) -> Preview {
  claim if succeeds {
    before.book.after(change) returns changed and identical(result.outcome.book, changed)
  }

  // Whatever the book accepts can be previewed, and the lines are about that outcome.
  claim if before.book.after(change) succeeds {
    succeeds and result.lines.value == consequences(change, before, result.outcome.value)
  }

  // Nothing changes the rank that anyone holds without a line to say so.
  claim if succeeds {
    every pupil in 0..before.book.pupils.size {
      before.book.held_rank(pupil) == result.outcome.book.held_rank(pupil)
        or result.lines.value.has(held_line(before, result.outcome.value, pupil))
    }
  }

  after = Academy(before.book.after(change))
  lines = consequences(change, before, after)
  Preview { change, outcome: Frozen.of(after), lines: Frozen.of(lines) }
}

fn consequences(change: Change, before: Academy, after: Academy) -> List<Line> {
  // Every handicap that moves is shown, unless the pair has never played and one of them has left.
  claim every pupil in 0..before.book.pupils.size {
    every opponent in pupil + 1..before.book.pupils.size {
      if handicap_moves(before, after, pupil, opponent) {
        if have_played(before, after, pupil, opponent) {
          result.has(handicap_line(before, after, pupil, opponent))
        } else if attends(after, pupil) and attends(after, opponent) {
          result.has(first_game_line(before, after, pupil, opponent))
        }
      }
    }
  }

  // So is each change to a pupil's promotions. The claims on pupil_changes say which those are.
  claim every pupil in 0..before.book.pupils.size {
    every line in pupil_changes(before, after, pupil) { result.has(line) }
  }

  // So is each change in the rank that a pupil holds.
  claim every pupil in 0..before.book.pupils.size {
    if before.book.held_rank(pupil) != after.book.held_rank(pupil) {
      result.has(held_line(before, after, pupil))
    }
  }

  section("Change", describe(change, before, after))
    + section("Ranks held", held_changes(before, after))
    + section("Promotions", promotion_changes(before, after))
    + section("Handicaps", handicap_changes(before, after))
    + section("Other games, judged again", ruling_changes(before, after))
    + section("Pairs that haven't played yet", first_game_changes(before, after))
}

spec fn handicap_moves(before: Academy, after: Academy, pupil: PupilId, opponent: PupilId) -> Bool {
  before.standings.pair(pupil, opponent).step != after.standings.pair(pupil, opponent).step
}

spec fn attends(academy: Academy, id: PupilId) -> Bool {
  academy.book.pupils.get(id) is some(pupil) and pupil.profile.is_attending
}

fn section(title: Str, take lines: List<Line>) -> List<Line> {
  claim every line in lines { result.has(line) }

  if lines.is_empty() { return [] }
  [Line { text: title, tone: :heading }] + lines + [Line { text: "" }]
}

fn held_changes(before: Academy, after: Academy) -> List<Line> {
  claim every pupil in 0..before.book.pupils.size {
    if before.book.held_rank(pupil) != after.book.held_rank(pupil) {
      result.has(held_line(before, after, pupil))
    }
  }

  var lines = List<Line>()
  for pupil in 0..before.book.pupils.size {
    if before.book.held_rank(pupil) == after.book.held_rank(pupil) { continue }
    lines.push(held_line(before, after, pupil))
  }

  lines
}

fn held_line(before: Academy, after: Academy, pupil: PupilId) -> Line {
  (was, now) = (before.book.held_rank(pupil), after.book.held_rank(pupil))
  Line { text: "{after.book.name(pupil)}: {rank_text(was)} → {rank_text(now)}" }
}

fn promotion_changes(before: Academy, after: Academy) -> List<Line> {
  claim every pupil in 0..before.book.pupils.size {
    every line in pupil_changes(before, after, pupil) { result.has(line) }
  }

  var lines = List<Line>()
  for pupil in 0..before.book.pupils.size { lines += pupil_changes(before, after, pupil) }
  lines
}

fn pupil_changes(before: Academy, after: Academy, pupil: PupilId) -> List<Line> {
  spec who = after.book.name(pupil)
  spec had = before.standings.progress[pupil]
  spec has = after.standings.progress[pupil]

  // A change in the pupil's earned rank or count of wins is shown.
  claim if had.rank != has.rank or had.wins != has.wins {
    result.has(progress_line(before, after, pupil))
  }

  // So is each promotion that's new, dated differently or lost.
  claim every promotion in has.promotions {
    had.promotions.has(promotion) or has_line_starting(result, earns_text(who, promotion))
  }

  claim every promotion in had.promotions {
    has.promotions.has(promotion)
      or reports_gone(result, who, promotion, had.promotions, has.promotions)
  }

  // The teacher is warned whenever an announced rank falls short, or by a different amount.
  spec status = after.rank_status(pupil)
  claim if status is :unsupported(short) and status != before.rank_status(pupil) {
    result.has(shortfall_line(after, pupil, short))
  }

  was = before.standings.progress[pupil]
  now = after.standings.progress[pupil]
  var lines = List<Line>()
  if (was.rank, was.wins) != (now.rank, now.wins) {
    lines.push(progress_line(before, after, pupil))
  }

  lines += earned_changes(before, after, pupil)
  if support_change(before, after, pupil) is some(line) { lines.push(line) }
  lines
}

spec fn has_line_starting(lines: [Line], start: [u8]) -> Bool {
  any line in lines { line.text.bytes.starts_with(start) }
}

// The lines say that a promotion is lost, or give the new date that takes the place of its own.
spec fn reports_gone(
  lines: [Line],
  name: Str,
  gone: Promotion,
  was: [Promotion],
  now: [Promotion],
) -> Bool {
  lines.has(lost_line(name, gone)) or reports_redated(lines, name, gone, was, now)
}

spec fn reports_redated(
  lines: [Line],
  name: Str,
  gone: Promotion,
  was: [Promotion],
  now: [Promotion],
) -> Bool {
  any other in now {
    other.rank == gone.rank and not was.has(other) and lines.has(redated_line(name, gone, other))
  }
}

fn progress_line(before: Academy, after: Academy, pupil: PupilId) -> Line {
  name = after.book.name(pupil)
  Line { text: "{name}: {before.progress_text(pupil)} → {after.progress_text(pupil)}" }
}

fn earned_changes(before: Academy, after: Academy, pupil: PupilId) -> List<Line> {
  spec who = after.book.name(pupil)
  spec had = before.standings.progress[pupil].promotions
  spec has = after.standings.progress[pupil].promotions
  claim every promotion in has {
    had.has(promotion) or has_line_starting(result, earns_text(who, promotion))
  }

  claim every promotion in had {
    has.has(promotion) or reports_gone(result, who, promotion, had, has)
  }

  name = after.book.name(pupil)
  was = before.standings.progress[pupil].promotions
  now = after.standings.progress[pupil].promotions
  var lost = was.filter(promotion => not now.has(promotion)), lines = List<Line>()

  // The latest are matched first, since moving a regrade redates only what's earned after it.
  for at, promotion in reverse now {
    invariant every done in now[at..] {
      was.has(done) or has_line_starting(lines, earns_text(name, done))
    }

    invariant every gone in was {
      now.has(gone) or lost.has(gone) or reports_redated(lines, name, gone, was, now)
    }

    if was.has(promotion) { continue }
    line = match lost.find_last_where(other => is_redated(before, after, pupil, other, promotion)) {
      some(index) => redated_line(name, lost.remove(index), promotion)
      none => Line { text: earns_text(name, promotion), tone: :good }
    }

    lines.insert(0, line)
  }

  lines + lost.map(promotion => lost_line(name, promotion))
}

// A rank can be earned on each side of a regrade, and then neither is the other with a new date.
fn is_redated(
  before: Academy,
  after: Academy,
  pupil: PupilId,
  was: Promotion,
  now: Promotion,
) -> Bool {
  was.rank == now.rank
    and not (before.book.decisions.has_regrade_between(pupil, was.earned, now.earned)
      and after.book.decisions.has_regrade_between(pupil, was.earned, now.earned))
}

fn earns_text(name: Str, promotion: Promotion) -> Text {
  "{name} earns {rank_text(promotion.rank)} on {promotion.earned}"
}

fn redated_line(name: Str, was: Promotion, now: Promotion) -> Line {
  Line { text: "{earns_text(name, now)}, not {was.earned}" }
}

fn lost_line(name: Str, promotion: Promotion) -> Line {
  text = "{name} no longer earns {rank_text(promotion.rank)} on {promotion.earned}"
  Line { text, tone: :warning }
}

// Reports an announced promotion that loses its support, or gets it back.
fn support_change(before: Academy, after: Academy, pupil: PupilId) -> Line? {
  (was, now) = (before.rank_status(pupil), after.rank_status(pupil))
  if now == was { return none }
  if now is :unsupported(short) { return shortfall_line(after, pupil, short) }
  if was is :unsupported(_) and after.book.held_rank(pupil) == before.book.held_rank(pupil) {
    support = support_text(after, pupil)
    return Line { text: "{announced_text(after, pupil)} is supported by {support}", tone: :good }
  }

  none
}

// Games take a pupil up from their latest regrade, or from their starting rank if they have none.
fn support_text(academy: Academy, pupil: PupilId) -> Str {
  held = academy.book.held_rank(pupil)
  match academy.book.regraded_rank(pupil) {
    some(regraded) if regraded == held => "a regrade"
    none if academy.book.pupils[pupil].profile.starting_rank == held => "the starting rank"
    else => "the games again"
  }
}

fn shortfall_line(academy: Academy, pupil: PupilId, wins_short: Int) -> Line {
  wins = wins_short.with_noun("qualifying win", "qualifying wins")
  Line { text: "{announced_text(academy, pupil)} stands, but is {wins} short", tone: :warning }
}

fn announced_text(academy: Academy, pupil: PupilId) -> Text {
  "{academy.book.name(pupil)}'s announced {rank_text(academy.book.held_rank(pupil))}"
}

fn handicap_changes(before: Academy, after: Academy) -> List<Line> {
  claim every pupil in 0..before.book.pupils.size {
    every opponent in pupil + 1..before.book.pupils.size {
      if handicap_moves(before, after, pupil, opponent)
          and have_played(before, after, pupil, opponent) {
        result.has(handicap_line(before, after, pupil, opponent))
      }
    }
  }

  var lines = List<Line>()
  for (pupil, opponent) in changed_pairs(before, after) {
    if not have_played(before, after, pupil, opponent) { continue }
    lines.push(handicap_line(before, after, pupil, opponent))
    (was, now) = (before.streak_text(pupil, opponent), after.streak_text(pupil, opponent))
    if was != now { lines.push(Line { text: "  streak: {was} → {now}" }) }
  }

  lines
}

// A promotion changes many of these, so they come last.
fn first_game_changes(before: Academy, after: Academy) -> List<Line> {
  claim every pupil in 0..before.book.pupils.size {
    every opponent in pupil + 1..before.book.pupils.size {
      if handicap_moves(before, after, pupil, opponent)
          and not have_played(before, after, pupil, opponent)
          and attends(after, pupil)
          and attends(after, opponent) {
        result.has(first_game_line(before, after, pupil, opponent))
      }
    }
  }

  var lines = List<Line>()
  pairs = changed_pairs(before, after)
  for at, (pupil, opponent) in pairs {
    // Each pair so far has its line, if it needs one.
    invariant every done in pairs[..at] {
      (one, other) = done
      if attends(after, one)
          and attends(after, other)
          and not have_played(before, after, one, other) {
        lines.has(first_game_line(before, after, one, other))
      }
    }

    is_listed = [pupil, opponent].all(id => after.book.pupils[id].profile.is_attending)
    if is_listed and not have_played(before, after, pupil, opponent) {
      lines.push(first_game_line(before, after, pupil, opponent))
    }
  }

  lines
}

fn changed_pairs(before: Academy, after: Academy) -> List<(PupilId, PupilId)> {
  claim every one in 0..before.book.pupils.size {
    every other in one + 1..before.book.pupils.size {
      if handicap_moves(before, after, one, other) { result.has((one, other)) }
    }
  }

  was = before.standings
  now = after.standings
  var pairs = List<(PupilId, PupilId)>()
  for pupil in 0..before.book.pupils.size {
    for opponent in pupil + 1..before.book.pupils.size {
      invariant every one in 0..=pupil {
        every other in one + 1..before.book.pupils.size {
          if (one < pupil or other < opponent) and handicap_moves(before, after, one, other) {
            pairs.has((one, other))
          }
        }
      }

      has_changed = was.pairing(pupil, opponent) != now.pairing(pupil, opponent)
        or was.have_played(pupil, opponent) != now.have_played(pupil, opponent)

      if has_changed { pairs.push((pupil, opponent)) }
    }
  }

  pairs
}

fn have_played(before: Academy, after: Academy, pupil: PupilId, opponent: PupilId) -> Bool {
  // This includes a pair whose only game is being added or removed.
  claim result
    == any academy in [before, after] { academy.standings.played_pair(pupil, opponent) is not none }

  before.standings.have_played(pupil, opponent) or after.standings.have_played(pupil, opponent)
}

fn handicap_line(before: Academy, after: Academy, pupil: PupilId, opponent: PupilId) -> Line {
  // A move names both pupils, and ends with their old handicap and their new one.
  claim result.text.starts_with("{after.book.name(pupil)} and {after.book.name(opponent)}")
  claim if handicap_moves(before, after, pupil, opponent) {
    result.text.ends_with(
      "{before.handicap_text(pupil, opponent)} → {after.handicap_text(pupil, opponent)}"
    )
  }

  pair = "{after.book.name(pupil)} and {after.book.name(opponent)}"
  now = after.handicap_text(pupil, opponent)
  was_step = before.standings.pairing(pupil, opponent).step
  if was_step == after.standings.pairing(pupil, opponent).step {
    return Line { text: "{pair}: {now}, as before" }
  }

  Line { text: "{pair}: {before.handicap_text(pupil, opponent)} → {now}", tone: :good }
}

fn first_game_line(before: Academy, after: Academy, pupil: PupilId, opponent: PupilId) -> Line {
  Line { ..handicap_line(before, after, pupil, opponent), tone: :plain }
}
