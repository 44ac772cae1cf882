// Replays the games and decisions up the ladder. Announcements play no part in this, because they
// depend on when slips came in.
import ./decision { Regrade, Terms }
import ./decisions { Decisions, decision_order_is_forgotten }
import ./handicap { Step, is_within, step_for_ranks }
import ./history { History, entry_order_is_forgotten }
import ./ladder { Pairing, Progress, Rules, can_qualify }
import ./ladder_spec {
  Earned, Pair, Record, Verdict, decided_pair, later_decisions_leave_verdicts, is_between,
  qualifies, rank_gap, won_within,
}
import ./rank { Rank }
import ./slip { PupilId, Slip }
import ./timeline { agree_before, timeline_of }

// How the ladder judged one game.
pub data Ruling {
  // The help that Black was due.
  due: Step,
  adds_to_streak: Bool = false,
  qualifies: Bool = false,
}

pub type Standings {
  // One for each pupil.
  pub readonly progress: List<Progress>,
  // One for each slip, in the history's order.
  pub readonly rulings: List<Ruling> = [],
  // Each established pair, as the pupil with the lower id sees it.
  pairings: Map<(PupilId, PupilId), Pairing> = Map(),
}

pub fn Standings.replay(
  starting_ranks: [Rank],
  history: History,
  decisions: Decisions,
  rules: Rules,
) -> Standings {
  // Every pupil's progress, every pair's handicap and streak, and every game's ruling is what the
  // ladder says.
  spec record = Record { starting_ranks, events: timeline_of(history, decisions), rules }
  claim result.follow(record, record.events.size)

  var standings = Standings { progress: starting_ranks.map(rank => Progress { rank }) }
  for count, event in timeline_of(history, decisions) {
    // Each game is judged by the standings that the events before it give.
    invariant standings.follow(record, count)

    match event {
      :game(slip) => standings.play(slip, rules)
      :decision(decision) => standings.decide(decision.terms)
    }
  }

  standings
}

pub proof fn same_entries_give_same_standings(
  ranks: [Rank],
  one: (History, Decisions),
  other: (History, Decisions),
  rules: Rules,
) {
  require is_permutation(one.0.slips, other.0.slips)
  require is_permutation(one.1.entries, other.1.entries)

  claim identical(
    Standings.replay(ranks, one.0, one.1, rules),
    Standings.replay(ranks, other.0, other.1, rules),
  )

  entry_order_is_forgotten(one.0, other.0)
  decision_order_is_forgotten(one.1, other.1)
}

// Entering, correcting or deleting decisions that come after a game never changes how it's judged.
pub proof fn earlier_games_keep_their_rulings(
  ranks: [Rank],
  history: History,
  index: Size,
  one: Decisions,
  other: Decisions,
  rules: Rules,
  was: Standings,
  now: Standings,
) {
  require identical(was, Standings.replay(ranks, history, one, rules))
  require identical(now, Standings.replay(ranks, history, other, rules))

  // The replays make these two calls, so this rules out nothing more.
  require timeline_of(history, one) returns _ and timeline_of(history, other) returns _

  require index < history.slips.size
  require agree_before(one.entries, other.entries, history.slips[index].played.minutes + 1)

  claim was.rulings.get(index) is some(ruling) and now.rulings.get(index) == some(ruling)

  first = Record { starting_ranks: ranks, events: timeline_of(history, one), rules }
  second = Record { starting_ranks: ranks, events: timeline_of(history, other), rules }
  later_decisions_leave_verdicts(first, second, index)
}

// The standings are the ones that the record's first `count` events give.
pub spec fn Standings.follow(self, record: Record, count: Int) -> Bool {
  @progress.size == record.starting_ranks.size
    and @verdicts() == record.verdicts(count)
    and (every pupil in 0..@progress.size { @earned(pupil) == record.earned(pupil, count) })
    and every pupil in 0..@progress.size {
      every opponent in 0..@progress.size {
        @established_pair(pupil, opponent) == record.established_pair(pupil, opponent, count)
      }
    }
}

// These four give the standings in the terms of ladder_spec.
pub spec fn Standings.verdicts(self) -> List<Verdict> {
  @rulings.map(it => Verdict {
    due: it.due,
    adds_to_streak: it.adds_to_streak,
    qualifies: it.qualifies,
  })
}

pub spec fn Standings.earned(self, pupil: Int) -> Earned {
  progress = @progress.get(pupil) else return Earned { rank: 0, wins: 0, promotions: [] }
  promotions = progress.promotions.map(promotion => (Int(promotion.rank), promotion.earned))
  Earned { rank: progress.rank, wins: progress.wins, promotions }
}

pub spec fn Standings.established_pair(self, pupil: PupilId, opponent: PupilId) -> Pair? {
  stored = @pairings.get((min(pupil, opponent), max(pupil, opponent))) else return none
  if pupil < opponent { return Pair { step: stored.step, streak: stored.streak } }
  Pair { step: -stored.step, streak: -stored.streak }
}

pub spec fn Standings.pair(self, pupil: PupilId, opponent: PupilId) -> Pair {
  @established_pair(pupil, opponent)
    else Pair { step: rank_gap(@earned(pupil).rank, @earned(opponent).rank), streak: 0 }
}

// A pair is established once it has played, or has had its handicap set.
pub fn Standings.is_established(self, pupil: PupilId, opponent: PupilId) -> Bool {
  claim result == (@established_pair(pupil, opponent) is not none)

  @pairings.has((min(pupil, opponent), max(pupil, opponent)))
}

// Until a pair is established, its handicap follows the two ranks.
pub fn Standings.pairing(self, pupil: PupilId, opponent: PupilId) -> Pairing {
  claim @pair(pupil, opponent) == Pair { step: result.step, streak: result.streak }

  stored = @pairings.get((min(pupil, opponent), max(pupil, opponent)))
    else return Pairing { step: @rank_step(pupil, opponent) }

  if pupil < opponent { stored } else { stored.for_opponent() }
}

fn Standings.set_pairing(edit self, pupil: PupilId, opponent: PupilId, pairing: Pairing) {
  if pupil < opponent {
    @pairings[(pupil, opponent)] = pairing
  } else {
    @pairings[(opponent, pupil)] = pairing.for_opponent()
  }
}

fn Standings.rank_step(self, pupil: PupilId, opponent: PupilId) -> Step {
  step_for_ranks(@progress[pupil].rank, @progress[opponent].rank)
}

fn Standings.judge(self, slip: Slip) -> Ruling {
  spec black_due = @pair(slip.black, slip.white).step
  claim result.due == black_due
  claim result.adds_to_streak
    == (won_within(slip, slip.black, black_due) or won_within(slip, slip.white, -black_due))
  claim result.qualifies == any pupil in [slip.black, slip.white] {
    qualifies(slip, pupil, @earned(slip.black).rank, @earned(slip.white).rank, black_due)
  }

  due = @pairing(slip.black, slip.white).step
  color = slip.winner() else return Ruling { due }
  (winner, loser) = (slip.player(color), slip.opponent(color))
  is_within_handicap = is_within(slip.head_start, color, @pairing(winner, loser).step)
  is_within_ranks = is_within(slip.head_start, color, @rank_step(winner, loser))
  Ruling {
    due,
    adds_to_streak: is_within_handicap,
    qualifies: can_qualify(@progress[winner].rank, @progress[loser].rank)
      and (is_within_handicap or is_within_ranks),
  }
}

fn Standings.play(edit self, slip: Slip, rules: Rules) {
  require slip.black < @progress.size and slip.white < @progress.size

  spec was = old self
  spec black_rank = was.progress[slip.black].rank
  spec white_rank = was.progress[slip.white].rank
  spec black_due = was.pair(slip.black, slip.white).step

  // A qualifying win is credited to its winner, and nobody else's progress changes.
  claim @progress.size == was.progress.size
  claim every pupil in 0..@progress.size {
    @earned(pupil)
      == if qualifies(slip, pupil, black_rank, white_rank, black_due) {
        was.earned(pupil).after_win(slip, rules)
      } else {
        was.earned(pupil)
      }
  }

  // The game moves its own pair, and no other established one, even if it promotes one of them.
  claim every pupil in 0..@progress.size {
    every opponent in 0..@progress.size {
      @established_pair(pupil, opponent)
        == if is_between(slip, pupil, opponent) {
          some(was.pair(pupil, opponent).after(slip, pupil, opponent, rules))
        } else {
          was.established_pair(pupil, opponent)
        }
    }
  }

  // The ruling that the teacher is shown is the one that was applied.
  claim @rulings == was.rulings + [was.judge(slip)]
  claim @verdicts() == was.verdicts() + [Verdict.new(slip, black_rank, white_rank, black_due)]

  ruling = @judge(slip)
  @rulings.push(ruling)
  color =
    slip.winner() else return @set_pairing(slip.black, slip.white, Pairing { step: ruling.due })
  (winner, loser) = (slip.player(color), slip.opponent(color))
  @set_pairing(winner, loser, @pairing(winner, loser).after_win(ruling.adds_to_streak, rules))
  if ruling.qualifies { @progress[winner].add_qualifying_win(slip.played, rules) }
}

fn Standings.decide(edit self, terms: Terms) {
  spec was = old self
  claim @progress.size == was.progress.size and @rulings == was.rulings
  claim every pupil in 0..@progress.size {
    @earned(pupil) == was.earned(pupil).after_decision(terms, pupil)
  }

  claim every pupil in 0..@progress.size {
    every opponent in 0..@progress.size {
      pair = was.established_pair(pupil, opponent)
      @established_pair(pupil, opponent)
        == decided_pair(terms, pupil, opponent, pair, was.earned(pupil), was.earned(opponent))
    }
  }

  match terms {
    :regrade(regrade) => @regrade(regrade)
    :handicap(set) => @set_pairing(set.taker, set.giver, Pairing { step: set.step })
  }
}

fn Standings.regrade(edit self, regrade: Regrade) {
  spec was = old self
  claim every one in 0..@progress.size {
    every other in 0..@progress.size {
      @established_pair(one, other)
        == if one == regrade.pupil or other == regrade.pupil {
          @reset_pair(was, one, other)
        } else {
          was.established_pair(one, other)
        }
    }
  }

  Regrade { pupil, rank } = regrade
  @progress[pupil].rank = rank
  @progress[pupil].wins = 0
  for opponent in 0..@progress.size {
    invariant every one in 0..@progress.size {
      every other in 0..@progress.size {
        is_done = (one == pupil and other < opponent) or (other == pupil and one < opponent)
        @established_pair(one, other)
          == if is_done { @reset_pair(was, one, other) } else { was.established_pair(one, other) }
      }
    }

    if @is_established(pupil, opponent) {
      @set_pairing(pupil, opponent, Pairing { step: @rank_step(pupil, opponent) })
    }
  }
}

// A pair at the step that its ranks now call for, if it was established.
spec fn Standings.reset_pair(self, was: Standings, pupil: PupilId, opponent: PupilId) -> Pair? {
  if was.established_pair(pupil, opponent) is none { return none }
  Pair { step: rank_gap(@earned(pupil).rank, @earned(opponent).rank), streak: 0 }
}
