// The academy's ladder: what one game does to a pair's handicap, and to the winner's rank.
import ./handicap { Step, nearest_step }
import ./rank { Rank, top_rank }
import ./seoul_time { SeoulTime }

pub const max_win_count = 9999
pub type WinCount = Int where 1 <= it <= max_win_count

pub data Rules { streak_length: WinCount = 3, wins_to_promote: WinCount = 8 }

// A pair of pupils, as one of them sees it.
pub data Pairing {
  step: Step,
  // Wins in a row at this step. It's negative if they're the opponent's.
  streak: Int = 0,
}

pub fn Pairing.for_opponent(self) -> Pairing { Pairing { step: -@step, streak: -@streak } }

// A win that isn't counted adds nothing to the winner's streak, but still ends the loser's.
pub fn Pairing.after_win(self, is_counted: Bool, rules: Rules) -> Pairing {
  // Winning never gets a pupil more help, or costs them more than one step.
  claim @step - 1 <= result.step <= @step
  claim (result.step != @step)
    == (is_counted and max(@streak, 0) + 1 >= rules.streak_length and @step > -9)

  // No win is used for two changes.
  claim if result.step != @step { result.streak == 0 }
  claim 0 <= result.streak <= max(@streak, 0) + 1

  // A counted win lengthens the streak or completes it, and any other win leaves it as it was.
  spec in_a_row = max(@streak, 0) + Int(is_counted)
  claim result.streak == if is_counted and in_a_row >= rules.streak_length { 0 } else { in_a_row }

  wins = max(@streak, 0)
  if not is_counted { return Pairing { step: @step, streak: wins } }
  if wins + 1 < rules.streak_length { return Pairing { step: @step, streak: wins + 1 } }
  Pairing { step: nearest_step(@step - 1) }
}

// Beating a pupil who is this many ranks weaker, or more, earns nothing.
pub const mismatch_ranks = 10

// If this is false for two earned ranks, no head start makes the win qualify.
pub fn can_qualify(winner: Rank, loser: Rank) -> Bool {
  winner < top_rank and winner - loser < mismatch_ranks
}

pub data Promotion { rank: Rank, earned: SeoulTime }

// What a pupil's games have earned, whether or not it has been announced.
pub data Progress {
  rank: Rank,
  // Qualifying wins since the last promotion.
  wins: Size = 0,
  promotions: List<Promotion> = [],
}

pub fn Progress.add_qualifying_win(edit self, played: SeoulTime, rules: Rules) {
  require @wins < rules.wins_to_promote and @rank < top_rank

  // Each win is counted once: none is lost at a promotion, and none pays for two.
  claim @rank * rules.wins_to_promote + @wins == old @rank * rules.wins_to_promote + old @wins + 1
  claim @wins < rules.wins_to_promote

  // The win that completes the quota earns one rank, which is dated by its game.
  claim if old @wins + 1 == rules.wins_to_promote {
    @rank == old @rank + 1
      and @promotions == old @promotions + [Promotion { rank: @rank, earned: played }]
  } else {
    @rank == old @rank and @promotions == old @promotions
  }

  @wins += 1
  if @wins < rules.wins_to_promote { return }
  @wins = 0
  @rank += 1
  @promotions.push(Promotion { rank: @rank, earned: played })
}
