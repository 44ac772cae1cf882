// A preview's lines about the ranks that pupils hold, and the promotions that they earn.
import ./academy { Academy }
import ./ladder { Promotion }
import ./line { Line }
import ./rank { rank_text }
import ./slip { PupilId }

pub fn held_changes(before: Academy, after: Academy) -> List<Line> {
  claim every pupil in 0..before.book.pupils.size {
    if before.book.held_rank(pupil) != after.book.held_rank(pupil) {
      result.has(held_line(before, after, pupil))
    }
  }

  var lines = List<Line>()
  for pupil in 0..before.book.pupils.size {
    if before.book.held_rank(pupil) == after.book.held_rank(pupil) { continue }
    lines.push(held_line(before, after, pupil))
  }

  lines
}

pub fn held_line(before: Academy, after: Academy, pupil: PupilId) -> Line {
  (was, now) = (before.book.held_rank(pupil), after.book.held_rank(pupil))
  Line { text: "{after.book.name(pupil)}: {rank_text(was)} → {rank_text(now)}" }
}

pub fn promotion_changes(before: Academy, after: Academy) -> List<Line> {
  claim every pupil in 0..before.book.pupils.size {
    every line in pupil_changes(before, after, pupil) { result.has(line) }
  }

  var lines = List<Line>()
  for pupil in 0..before.book.pupils.size { lines += pupil_changes(before, after, pupil) }
  lines
}

pub fn pupil_changes(before: Academy, after: Academy, pupil: PupilId) -> List<Line> {
  spec who = after.book.name(pupil)
  spec had = before.standings.progress[pupil]
  spec has = after.standings.progress[pupil]

  // A change in the pupil's earned rank or count of wins is shown.
  claim if had.rank != has.rank or had.wins != has.wins {
    result.has(progress_line(before, after, pupil))
  }

  // So is each promotion that's new, dated differently or lost.
  claim every promotion in has.promotions {
    had.promotions.has(promotion) or has_line_starting(result, earns_text(who, promotion))
  }

  claim every promotion in had.promotions {
    has.promotions.has(promotion)
      or reports_gone(result, who, promotion, had.promotions, has.promotions)
  }

  // The teacher is warned whenever an announced rank falls short, or by a different amount.
  spec status = after.rank_status(pupil)
  claim if status is :unsupported(short) and status != before.rank_status(pupil) {
    result.has(shortfall_line(after, pupil, short))
  }

  was = before.standings.progress[pupil]
  now = after.standings.progress[pupil]
  var lines = List<Line>()
  if (was.rank, was.wins) != (now.rank, now.wins) {
    lines.push(progress_line(before, after, pupil))
  }

  lines += earned_changes(before, after, pupil)
  if support_change(before, after, pupil) is some(line) { lines.push(line) }
  lines
}

spec fn has_line_starting(lines: [Line], start: [u8]) -> Bool {
  any line in lines { line.text.bytes.starts_with(start) }
}

// The lines say that a promotion is lost, or give the new date that takes the place of its own.
spec fn reports_gone(
  lines: [Line],
  name: Str,
  gone: Promotion,
  was: [Promotion],
  now: [Promotion],
) -> Bool {
  lines.has(lost_line(name, gone)) or reports_redated(lines, name, gone, was, now)
}

spec fn reports_redated(
  lines: [Line],
  name: Str,
  gone: Promotion,
  was: [Promotion],
  now: [Promotion],
) -> Bool {
  any other in now {
    other.rank == gone.rank and not was.has(other) and lines.has(redated_line(name, gone, other))
  }
}

fn progress_line(before: Academy, after: Academy, pupil: PupilId) -> Line {
  name = after.book.name(pupil)
  Line { text: "{name}: {before.progress_text(pupil)} → {after.progress_text(pupil)}" }
}

fn earned_changes(before: Academy, after: Academy, pupil: PupilId) -> List<Line> {
  spec who = after.book.name(pupil)
  spec had = before.standings.progress[pupil].promotions
  spec has = after.standings.progress[pupil].promotions
  claim every promotion in has {
    had.has(promotion) or has_line_starting(result, earns_text(who, promotion))
  }

  claim every promotion in had {
    has.has(promotion) or reports_gone(result, who, promotion, had, has)
  }

  name = after.book.name(pupil)
  was = before.standings.progress[pupil].promotions
  now = after.standings.progress[pupil].promotions
  var lost = was.filter(promotion => not now.has(promotion)), lines = List<Line>()

  // The latest are matched first, since moving a regrade redates only what's earned after it.
  for at, promotion in reverse now {
    invariant every done in now[at..] {
      was.has(done) or has_line_starting(lines, earns_text(name, done))
    }

    invariant every gone in was {
      now.has(gone) or lost.has(gone) or reports_redated(lines, name, gone, was, now)
    }

    if was.has(promotion) { continue }
    line = match lost.find_last_where(other => is_redated(before, after, pupil, other, promotion)) {
      some(index) => redated_line(name, lost.remove(index), promotion)
      none => Line { text: earns_text(name, promotion), tone: :good }
    }

    lines.insert(0, line)
  }

  lines + lost.map(promotion => lost_line(name, promotion))
}

// A rank can be earned on each side of a regrade, and then neither is the other with a new date.
fn is_redated(
  before: Academy,
  after: Academy,
  pupil: PupilId,
  was: Promotion,
  now: Promotion,
) -> Bool {
  was.rank == now.rank
    and not (before.book.decisions.has_regrade_between(pupil, was.earned, now.earned)
      and after.book.decisions.has_regrade_between(pupil, was.earned, now.earned))
}

fn earns_text(name: Str, promotion: Promotion) -> Text {
  "{name} earns {rank_text(promotion.rank)} on {promotion.earned}"
}

fn redated_line(name: Str, was: Promotion, now: Promotion) -> Line {
  Line { text: "{earns_text(name, now)}, not {was.earned}" }
}

fn lost_line(name: Str, promotion: Promotion) -> Line {
  text = "{name} no longer earns {rank_text(promotion.rank)} on {promotion.earned}"
  Line { text, tone: :warning }
}

// Reports an announced promotion that loses its support, or gets it back.
fn support_change(before: Academy, after: Academy, pupil: PupilId) -> Line? {
  (was, now) = (before.rank_status(pupil), after.rank_status(pupil))
  if now == was { return none }
  if now is :unsupported(short) { return shortfall_line(after, pupil, short) }
  if was is :unsupported(_) and after.book.held_rank(pupil) == before.book.held_rank(pupil) {
    support = support_text(after, pupil)
    return Line { text: "{announced_text(after, pupil)} is supported by {support}", tone: :good }
  }

  none
}

fn support_text(academy: Academy, pupil: PupilId) -> Str {
  base = academy.book.base_rank(pupil)
  if base.rank != academy.book.held_rank(pupil) { return "the games again" }
  if base.is_from_regrade { "a regrade" } else { "the starting rank" }
}

fn shortfall_line(academy: Academy, pupil: PupilId, wins_short: Int) -> Line {
  wins = wins_short.with_noun("qualifying win", "qualifying wins")
  Line { text: "{announced_text(academy, pupil)} stands, but is {wins} short", tone: :warning }
}

fn announced_text(academy: Academy, pupil: PupilId) -> Text {
  "{academy.book.name(pupil)}'s announced {rank_text(academy.book.held_rank(pupil))}"
}
