// A preview's lines about the change itself, and about the games that are then judged again.
import ./academy { Academy }
import ./book { Change }
import ./decision { Decision }
import ./ladder { Rules }
import ./line { Line }
import ./pupil { Profile }
import ./rank { rank_text }
import ./slip { PupilId, Slip }

pub fn describe(change: Change, before: Academy, after: Academy) -> List<Line> {
  texts: List<Text> = match change {
    :enroll(profile) => ["Enroll {profile_text(profile)}"]
    :amend(pupil, profile) => [
      "Was: {profile_text(before.book.pupils[pupil].profile)}",
      "Now: {profile_text(profile)}",
    ]
    :record(slip) => ["Add: {slip_text(after, slip)}"] + placement(after, slip)
    :correct(index, slip) => [
      "Was: {slip_text(before, before.book.history.slips[index])}",
      "Now: {slip_text(after, slip)}",
    ] + placement(after, slip)
    :remove(index) => ["Remove: {slip_text(before, before.book.history.slips[index])}"]
    :announce(pupil, _) => ["Announce {promotion_text(after, pupil)}"]
    :withdraw(pupil) => ["Withdraw {promotion_text(before, pupil)}"]
    :set_rules(rules) => ["Was: {rules_text(before.book.rules)}", "Now: {rules_text(rules)}"]
    :decide(decision) => decision_texts("Add", after, decision) + replayed_since(after, decision)
    :correct_decision(index, decision) => decision_texts(
      "Was",
      before,
      before.book.decisions.entries[index],
    )
      + decision_texts("Now", after, decision)
      + replayed_since(after, decision)
    :remove_decision(index) =>
      decision_texts("Remove", before, before.book.decisions.entries[index])
  }

  texts.map(text => Line { text })
}

fn profile_text(profile: Profile) -> Text {
  attendance = if profile.is_attending { "attending" } else { "has left" }
  "{profile.name}, starting at {rank_text(profile.starting_rank)}, {attendance}"
}

fn slip_text(academy: Academy, slip: Slip) -> Text {
  "{academy.book.game_text(slip)}, {slip.head_start.text()}, {slip.notation()}"
}

fn decision_texts(label: Str, academy: Academy, decision: Decision) -> List<Text> {
  var texts: List<Text> = ["{label}: {decision.from} {academy.terms_text(decision.terms)}"]
  if not decision.reason.is_empty() { texts.push("  reason: {decision.reason}") }
  texts
}

fn promotion_text(academy: Academy, pupil: PupilId) -> Text {
  latest = academy.book.pupils[pupil].announcements.last() else panic("one was announced")
  "{academy.book.name(pupil)}'s promotion to {rank_text(latest.rank)}"
}

fn rules_text(rules: Rules) -> Text {
  "{rules.streak_length} in a row to move a handicap, {rules.wins_to_promote} qualifying to promote"
}

// Says how a new or corrected slip is judged, and whether it's late.
fn placement(academy: Academy, slip: Slip) -> List<Text> {
  index = academy.book.history.find(slip) else panic("the change recorded this slip")
  var texts: List<Text> = [academy.ruling_text(index)]
  if not academy.followed_ladder(index) {
    texts.push("The head start isn't the ladder's. It's recorded as it was played.")
  }

  later = academy.book.history.slips[index..].count(other => other.played != slip.played)
  texts + replayed(later)
}

// A game in a decision's own minute comes after it.
fn replayed_since(academy: Academy, decision: Decision) -> List<Text> {
  replayed(academy.book.history.slips.count(slip => slip.played.minutes >= decision.from.minutes))
}

fn replayed(games: Int) -> List<Text> {
  if games == 0 { return [] }
  ["Replayed {games.with_noun("later game", "later games")}."]
}

pub fn ruling_changes(before: Academy, after: Academy) -> List<Line> {
  var lines = List<Line>()
  for index, slip in after.book.history.slips {
    old_index = before.book.history.find(slip) else continue
    if before.standings.rulings[old_index] == after.standings.rulings[index] { continue }
    lines.push(Line { text: slip_text(after, slip) })
    lines.push(Line { text: "  was: {before.ruling_text(old_index)}" })
    lines.push(Line { text: "  now: {after.ruling_text(index)}" })
  }

  lines
}
