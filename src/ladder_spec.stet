// The ladder as README.md and NOTES.md describe it, for proofs. The replay is proved to agree with
// this, so the two mustn't share their reckoning.
import ./handicap { gave_no_extra_help }
import ./ladder { Rules }
import ./rank { Rank, top_rank }
import ./seoul_time { SeoulTime }
import ./slip { Slip }

pub spec fn is_between(game: Slip, pupil: Int, opponent: Int) -> Bool {
  (game.black == pupil and game.white == opponent)
    or (game.white == pupil and game.black == opponent)
}

pub spec fn won(game: Slip, pupil: Int) -> Bool {
  (game.black == pupil and game.winner() == some(:black))
    or (game.white == pupil and game.winner() == some(:white))
}

// The pupil won, with no more help than the step `due`.
pub spec fn won_within(game: Slip, pupil: Int, due: Int) -> Bool {
  won(game, pupil)
    and gave_no_extra_help(game.head_start, if game.black == pupil { :black } else { :white }, due)
}

pub spec fn rank_gap(own: Int, opponent: Int) -> Int { max(-9, min(opponent - own, 9)) }

// The game counts toward the pupil's promotion, given the ranks that its players had before it.
pub spec fn qualifies(game: Slip, pupil: Int, black_rank: Int, white_rank: Int) -> Bool {
  own = if game.black == pupil { black_rank } else { white_rank }
  opponent = if game.black == pupil { white_rank } else { black_rank }
  own < top_rank and won_within(game, pupil, rank_gap(own, opponent))
}

// A pair of pupils as the first of them sees it. A negative streak is the opponent's.
pub spec data Pair { step: Int, streak: Int }

// A pair after a game between them.
pub spec fn Pair.after(self, game: Slip, pupil: Int, opponent: Int, rules: Rules) -> Pair {
  if won_within(game, pupil, @step) {
    wins = max(@streak, 0) + 1
    if wins < rules.streak_length { return Pair { step: @step, streak: wins } }
    return Pair { step: max(@step - 1, -9), streak: 0 }
  }

  if won_within(game, opponent, -@step) {
    losses = max(-@streak, 0) + 1
    if losses < rules.streak_length { return Pair { step: @step, streak: -losses } }
    return Pair { step: min(@step + 1, 9), streak: 0 }
  }

  // A win with extra help keeps the winner's streak, and anything else ends one.
  keeps_streak = if @streak > 0 { won(game, pupil) } else { won(game, opponent) }
  Pair { step: @step, streak: if keeps_streak { @streak } else { 0 } }
}

// A pupil's rank, their qualifying wins since reaching it, and each promotion's rank and time.
pub spec data Earned { rank: Int, wins: Int, promotions: List<(Int, SeoulTime)> }

pub spec fn Earned.after_win(self, game: Slip, rules: Rules) -> Earned {
  if @wins + 1 < rules.wins_to_promote { return Earned { ..self, wins: @wins + 1 } }
  Earned { rank: @rank + 1, wins: 0, promotions: @promotions + [(@rank + 1, game.played)] }
}
