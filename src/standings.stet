// Replays the history up the ladder. Announcements play no part in this, because they depend on
// when slips came in.
import ./handicap { Step, is_within, step_for_ranks }
import ./history { History, entry_order_is_forgotten }
import ./ladder { Pairing, Progress, Rules }
import ./rank { Rank, top_rank }
import ./slip { PupilId, Slip }

// How the ladder judged one game.
pub data Ruling {
  // The help that Black was due.
  due: Step,
  adds_to_streak: Bool = false,
  qualifies: Bool = false,
}

pub type Standings {
  // One for each pupil.
  pub readonly progress: List<Progress>,
  // One for each slip, in the history's order.
  pub readonly rulings: List<Ruling> = [],
  // Each pair that has played, as the pupil with the lower id sees it.
  pairings: Map<(PupilId, PupilId), Pairing> = Map(),
}

pub fn Standings.replay(starting_ranks: [Rank], history: History, rules: Rules) -> Standings {
  var standings = Standings { progress: starting_ranks.map(rank => Progress { rank }) }
  for slip in history.slips {
    ruling = standings.judge(slip)
    standings.play(slip, ruling, rules)
  }

  standings
}

pub proof fn same_slips_give_same_standings(
  ranks: [Rank],
  one: History,
  other: History,
  rules: Rules,
) {
  require is_permutation(one.slips, other.slips)

  claim identical(Standings.replay(ranks, one, rules), Standings.replay(ranks, other, rules))

  entry_order_is_forgotten(one, other)
}

pub fn Standings.have_played(self, pupil: PupilId, opponent: PupilId) -> Bool {
  @pairings.has((min(pupil, opponent), max(pupil, opponent)))
}

// Until a pair has played, its handicap follows the two ranks.
pub fn Standings.pairing(self, pupil: PupilId, opponent: PupilId) -> Pairing {
  stored = @pairings.get((min(pupil, opponent), max(pupil, opponent)))
    else return Pairing { step: @rank_step(pupil, opponent) }

  if pupil < opponent { stored } else { stored.for_opponent() }
}

fn Standings.set_pairing(edit self, pupil: PupilId, opponent: PupilId, pairing: Pairing) {
  if pupil < opponent {
    @pairings[(pupil, opponent)] = pairing
  } else {
    @pairings[(opponent, pupil)] = pairing.for_opponent()
  }
}

fn Standings.rank_step(self, pupil: PupilId, opponent: PupilId) -> Step {
  step_for_ranks(@progress[pupil].rank, @progress[opponent].rank)
}

fn Standings.judge(self, slip: Slip) -> Ruling {
  due = @pairing(slip.black, slip.white).step
  color = slip.winner() else return Ruling { due }
  (winner, loser) = (slip.player(color), slip.opponent(color))
  Ruling {
    due,
    adds_to_streak: is_within(slip.head_start, color, @pairing(winner, loser).step),
    qualifies: @progress[winner].rank < top_rank
      and is_within(slip.head_start, color, @rank_step(winner, loser)),
  }
}

fn Standings.play(edit self, slip: Slip, ruling: Ruling, rules: Rules) {
  @rulings.push(ruling)
  color =
    slip.winner() else return @set_pairing(slip.black, slip.white, Pairing { step: ruling.due })
  (winner, loser) = (slip.player(color), slip.opponent(color))
  @set_pairing(winner, loser, @pairing(winner, loser).after_win(ruling.adds_to_streak, rules))
  if ruling.qualifies { @progress[winner].add_qualifying_win(slip.played, rules) }
}
