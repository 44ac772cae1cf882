// A book together with its standings, so that the history is replayed once for each change.
import unicode
import ./book { Book }
import ./decision { Terms }
import ./handicap { head_start_for, step_text }
import ./rank { Rank, rank_text, top_rank }
import ./slip { PupilId }
import ./standings { Standings }

pub type Academy { pub readonly book: Book, pub readonly standings: Standings }
  // The standings are never out of date.
  claim identical(@standings, @book.standings())

// How the rank that a pupil holds compares with the one that their games have earned.
pub type RankStatus = settled | promotion_due(Rank) | unsupported(wins_short: Int)

pub fn Academy.new(take book: Book) -> Academy {
  standings = book.standings()
  Academy { book, standings }
}

pub fn Academy.rank_status(self, pupil: PupilId) -> RankStatus {
  spec lead = @standings.earned(pupil).rank - @book.held_rank(pupil)
  claim match result {
    :settled => lead == 0
    :promotion_due(next) => lead > 0 and next == @book.held_rank(pupil) + 1
    :unsupported(short) =>
      lead < 0 and @standings.earned(pupil).wins + short == -lead * @book.rules.wins_to_promote
  }

  held = @book.held_rank(pupil)
  earned = @standings.progress[pupil]
  if earned.rank == held { return :settled }
  if earned.rank > held { return :promotion_due(held + 1) }
  :unsupported((held - earned.rank) * @book.rules.wins_to_promote - earned.wins)
}

// Returns the pupils by name, with those who have left at the end.
pub fn Academy.roster(self) -> List<PupilId> {
  var keyed = List<(Bool, Text, PupilId)>()
  for id, pupil in @book.pupils {
    keyed.push((not pupil.profile.is_attending, unicode.name_key(pupil.profile.name), id))
  }

  keyed.sorted().map(((_, _, id)) => id)
}

pub fn Academy.attending(self) -> List<PupilId> {
  @roster().filter(pupil => @book.pupils[pupil].profile.is_attending)
}

pub fn Academy.handicap_text(self, pupil: PupilId, opponent: PupilId) -> Text {
  step_text(@standings.pairing(pupil, opponent).step, @book.name(pupil), @book.name(opponent))
}

pub fn Academy.streak_text(self, pupil: PupilId, opponent: PupilId) -> Text {
  if not @standings.is_established(pupil, opponent) { return "no games yet" }
  streak = @standings.pairing(pupil, opponent).streak
  if streak == 0 { return "no streak" }
  leader = if streak > 0 { pupil } else { opponent }
  "{@book.name(leader)} {streak.abs()} of {@book.rules.streak_length}"
}

pub fn Academy.terms_text(self, terms: Terms) -> Text {
  match terms {
    :regrade(regrade) => "{@book.name(regrade.pupil)} is regraded to {rank_text(regrade.rank)}"
    :handicap(set) => {
      (taker, giver) = (@book.name(set.taker), @book.name(set.giver))
      if set.step == 0 { return "{taker} and {giver} play even" }
      "{step_text(set.step, taker, giver)} from {giver}"
    }
  }
}

pub fn Academy.progress_text(self, pupil: PupilId) -> Text {
  earned = @standings.progress[pupil]
  if earned.rank == top_rank { return "top rank" }
  "{earned.wins} of {@book.rules.wins_to_promote} toward {rank_text(earned.rank + 1)}"
}

// Says whether the slip at this position in the history has the head start that was due.
pub fn Academy.followed_ladder(self, index: Size) -> Bool {
  due = @standings.rulings[index].due
  due >= 0 and @book.history.slips[index].head_start == head_start_for(due)
}

// Says how the ladder judged the slip at this position in the history.
pub fn Academy.ruling_text(self, index: Size) -> Text {
  slip = @book.history.slips[index]
  ruling = @standings.rulings[index]
  due = step_text(ruling.due, @book.name(slip.black), @book.name(slip.white))
  if slip.winner() is none { return "Ladder: {due}. A draw ends any streak." }
  "Ladder: {due}. Counts for {credit_text(ruling.adds_to_streak, ruling.qualifies)}."
}

table credit_text(adds_to_streak: Bool, qualifies: Bool) -> Str {
  true  | true  => "streak and promotion"
  true  | false => "streak, not promotion"
  false | true  => "promotion, not streak"
  false | false => "neither streak nor promotion"
}
