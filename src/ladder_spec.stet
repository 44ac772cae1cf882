// The ladder as README.md and NOTES.md describe it, for proofs. The replay is proved to agree with
// this, so the two mustn't share their reckoning.
import ./decision { Decision, Terms }
import ./handicap { gave_no_extra_help, head_start_for }
import ./ladder { Rules }
import ./rank { Rank, top_rank }
import ./seoul_time { SeoulTime }
import ./slip { Slip }
import ./timeline {
  Event, agree_before, count_before, decisions_in, earlier_games_come_first, games_in, is_in_order,
  timelines_begin_alike, differ_in_play, place_of, timelines_reach_a_game_alike,
}

pub spec fn is_between(game: Slip, pupil: Int, opponent: Int) -> Bool {
  (game.black == pupil and game.white == opponent)
    or (game.white == pupil and game.black == opponent)
}

pub spec fn won(game: Slip, pupil: Int) -> Bool {
  (game.black == pupil and game.winner() == some(:black))
    or (game.white == pupil and game.winner() == some(:white))
}

// The pupil won, with no more help than the step `due`.
pub spec fn won_within(game: Slip, pupil: Int, due: Int) -> Bool {
  won(game, pupil)
    and gave_no_extra_help(game.head_start, if game.black == pupil { :black } else { :white }, due)
}

pub spec fn rank_gap(own: Int, opponent: Int) -> Int { max(-9, min(opponent - own, 9)) }

// The game counts toward the pupil's promotion, given the ranks that its players had before it, and
// the step that their handicap then gave Black.
pub spec fn qualifies(
  game: Slip,
  pupil: Int,
  black_rank: Int,
  white_rank: Int,
  black_due: Int,
) -> Bool {
  own = if game.black == pupil { black_rank } else { white_rank }
  opponent = if game.black == pupil { white_rank } else { black_rank }
  due = if game.black == pupil { black_due } else { -black_due }
  own < top_rank
    and own < opponent + 10
    and won_within(game, pupil, max(due, rank_gap(own, opponent)))
}

// A pair of pupils as the first of them sees it. A negative streak is the opponent's.
pub spec data Pair { step: Int, streak: Int }

// A pair that isn't established yet.
spec fn Pair.new(own: Earned, opponent: Earned) -> Pair {
  Pair { step: rank_gap(own.rank, opponent.rank), streak: 0 }
}

// A pair after a game between them.
pub spec fn Pair.after(self, game: Slip, pupil: Int, opponent: Int, rules: Rules) -> Pair {
  if won_within(game, pupil, @step) {
    wins = max(@streak, 0) + 1
    if wins < rules.streak_length { return Pair { step: @step, streak: wins } }
    return Pair { step: max(@step - 1, -9), streak: 0 }
  }

  if won_within(game, opponent, -@step) {
    losses = max(-@streak, 0) + 1
    if losses < rules.streak_length { return Pair { step: @step, streak: -losses } }
    return Pair { step: min(@step + 1, 9), streak: 0 }
  }

  // A win with extra help keeps the winner's streak, and anything else ends one.
  keeps_streak = if @streak > 0 { won(game, pupil) } else { won(game, opponent) }
  Pair { step: @step, streak: if keeps_streak { @streak } else { 0 } }
}

// A pupil's rank, their qualifying wins since reaching it, and each promotion's rank and time.
pub spec data Earned { rank: Int, wins: Int, promotions: List<(Int, SeoulTime)> }

pub spec fn Earned.after_win(self, game: Slip, rules: Rules) -> Earned {
  if @wins + 1 < rules.wins_to_promote { return Earned { ..self, wins: @wins + 1 } }
  Earned { rank: @rank + 1, wins: 0, promotions: @promotions + [(@rank + 1, game.played)] }
}

pub spec fn Earned.after_decision(self, terms: Terms, pupil: Int) -> Earned {
  if terms is :regrade(regrade) and regrade.pupil == pupil {
    return Earned { ..self, rank: regrade.rank, wins: 0 }
  }

  self
}

// All that standings may depend on, with the games and decisions in the order of their times. Its
// methods describe the academy after the first `count` of those events.
pub spec data Record { starting_ranks: List<Rank>, events: List<Event>, rules: Rules }

pub spec fn Record.earned(self, pupil: Int, count: Int) -> Earned {
  decreases max(count, 0)

  event = @events.get(count - 1)
    else return Earned { rank: @starting_ranks.get(pupil) else 0, wins: 0, promotions: [] }

  was = @earned(pupil, count - 1)
  match event {
    :decision(decision) => was.after_decision(decision.terms, pupil)
    :game(game) => {
      (black, white) = (@earned(game.black, count - 1), @earned(game.white, count - 1))
      pair = @established_pair(game.black, game.white, count - 1) else Pair.new(black, white)
      if not qualifies(game, pupil, black.rank, white.rank, pair.step) { return was }
      was.after_win(game, @rules)
    }
  }
}

// Returns none for a pair that hasn't played, and hasn't had its handicap set.
pub spec fn Record.established_pair(self, pupil: Int, opponent: Int, count: Int) -> Pair? {
  decreases max(count, 0)
  claim if result is some(pair) { -9 <= pair.step <= 9 }

  event = try @events.get(count - 1)
  was = @established_pair(pupil, opponent, count - 1)
  (own, other) = (@earned(pupil, count - 1), @earned(opponent, count - 1))
  match event {
    :decision(decision) => decided_pair(decision.terms, pupil, opponent, was, own, other)
    :game(game) => {
      if not is_between(game, pupil, opponent) { return was }
      pair = was else Pair.new(own, other)
      pair.after(game, pupil, opponent, @rules)
    }
  }
}

// A pair after a decision, given the pair and what its two pupils had earned just before it.
pub spec fn decided_pair(
  terms: Terms,
  pupil: Int,
  opponent: Int,
  was: Pair?,
  own: Earned,
  other: Earned,
) -> Pair? {
  if not concerns(terms, pupil, opponent) { return was }
  match terms {
    :regrade(_) if was is none => none
    :regrade(_) => Pair.new(own.after_decision(terms, pupil), other.after_decision(terms, opponent))
    :handicap(set) => Pair {
      step: if set.taker == pupil { set.step } else { -set.step },
      streak: 0,
    }
  }
}

// The decision regrades one of these two pupils, or sets the handicap between them.
spec fn concerns(terms: Terms, pupil: Int, opponent: Int) -> Bool {
  match terms {
    :regrade(regrade) => regrade.pupil == pupil or regrade.pupil == opponent
    :handicap(set) => (set.taker == pupil and set.giver == opponent)
      or (set.giver == pupil and set.taker == opponent)
  }
}

pub spec fn Record.pair(self, pupil: Int, opponent: Int, count: Int) -> Pair {
  @established_pair(pupil, opponent, count)
    else Pair.new(@earned(pupil, count), @earned(opponent, count))
}

// How a game was judged. `due` is the step that Black was due.
pub spec data Verdict { due: Int, adds_to_streak: Bool, qualifies: Bool }

pub spec fn Verdict.new(game: Slip, black_rank: Int, white_rank: Int, due: Int) -> Verdict {
  Verdict {
    due,
    adds_to_streak: won_within(game, game.black, due) or won_within(game, game.white, -due),
    qualifies: qualifies(game, game.black, black_rank, white_rank, due)
      or qualifies(game, game.white, black_rank, white_rank, due),
  }
}

// Returns one for each game so far.
pub spec fn Record.verdicts(self, count: Int) -> List<Verdict> {
  decreases max(count, 0)

  event = @events.get(count - 1) else return []
  earlier = @verdicts(count - 1)
  :game(game) = event else return earlier
  (black, white) = (@earned(game.black, count - 1), @earned(game.white, count - 1))
  due = @pair(game.black, game.white, count - 1).step
  earlier + [Verdict.new(game, black.rank, white.rank, due)]
}

// Whichever wins qualify, nobody is promoted on games that they didn't win.
pub proof fn promotions_are_won(record: Record, pupil: Int, count: Int) {
  require 0 <= pupil < record.starting_ranks.size and 0 <= count <= record.events.size

  spec earned = record.earned(pupil, count)
  claim 0 <= earned.wins < record.rules.wins_to_promote
  claim earned.promotions.size * record.rules.wins_to_promote + earned.wins
    <= record.events[..count].count(event => event is :game(game) and won(game, pupil))

  if count > 0 { promotions_are_won(record, pupil, count - 1) }
}

spec fn regrades(event: Event, pupil: Int) -> Bool {
  event is :decision(decision) and decision.terms is :regrade(regrade) and regrade.pupil == pupil
}

// For as long as a pupil isn't regraded, they're never demoted, and gain one rank for each
// promotion.
pub proof fn ranks_move_by_promotions(record: Record, pupil: Int, start: Int, count: Int) {
  require 0 <= start <= count <= record.events.size
  require every at in start..count { not regrades(record.events[at], pupil) }

  spec was = record.earned(pupil, start)
  spec now = record.earned(pupil, count)
  claim now.rank - was.rank == now.promotions.size - was.promotions.size
  claim now.rank >= was.rank

  if count > start { ranks_move_by_promotions(record, pupil, start, count - 1) }
}

// The two pupils of a pair see the same handicap and streak, from opposite sides.
proof fn pairs_are_mirrored(record: Record, pupil: Int, opponent: Int, count: Int) {
  require 0 <= count <= record.events.size

  spec other_side = record.established_pair(opponent, pupil, count)
  claim match record.established_pair(pupil, opponent, count) {
    some(pair) => other_side == some(Pair { step: -pair.step, streak: -pair.streak })
    none => other_side is none
  }

  if count > 0 { pairs_are_mirrored(record, pupil, opponent, count - 1) }
}

// A pupil who plays just as the list says, and wins, is always a win or a rank further on, unless
// they're 9d, or ten or more ranks above the loser.
pub proof fn listed_wins_count(record: Record, game: Slip, winner: Int, loser: Int, count: Int) {
  require 0 <= count < record.events.size and record.events[count] == :game(game)
  require is_between(game, winner, loser) and won(game, winner)

  spec step = record.pair(winner, loser, count).step
  spec is_as_listed = game.head_start == head_start_for(step)
    and (step == 0 or game.black == if step > 0 { winner } else { loser })

  spec was = record.earned(winner, count)
  spec now = record.earned(winner, count + 1)
  claim if is_as_listed
      and was.rank < top_rank
      and was.rank - record.earned(loser, count).rank <= 9 {
    (now.rank == was.rank and now.wins == was.wins + 1) or now.rank == was.rank + 1
  }

  pairs_are_mirrored(record, winner, loser, count)
}

// However it was played, a game gives nothing to a pupil who is ten or more ranks above the other.
pub proof fn mismatches_earn_nothing(
  record: Record,
  game: Slip,
  pupil: Int,
  opponent: Int,
  count: Int,
) {
  require 0 <= count < record.events.size and record.events[count] == :game(game)
  require is_between(game, pupil, opponent)
  require record.earned(pupil, count).rank - record.earned(opponent, count).rank >= 10

  claim record.earned(pupil, count + 1) == record.earned(pupil, count)
}

// How many of their latest games with this opponent a pupil has won, at any head start, since the
// last decision that concerns the two.
spec fn Record.wins_in_a_row(self, pupil: Int, opponent: Int, count: Int) -> Int {
  decreases max(count, 0)
  claim result >= 0

  event = @events.get(count - 1) else return 0
  earlier = @wins_in_a_row(pupil, opponent, count - 1)
  match event {
    :game(game) if is_between(game, pupil, opponent) => if won(game, pupil) {
      earlier + 1
    } else {
      0
    }
    :decision(decision) if concerns(decision.terms, pupil, opponent) => 0
    else => earlier
  }
}

proof fn streaks_are_won(record: Record, pupil: Int, opponent: Int, count: Int) {
  require 0 <= count <= record.events.size

  claim record.pair(pupil, opponent, count).streak <= record.wins_in_a_row(pupil, opponent, count)
  claim -record.pair(pupil, opponent, count).streak <= record.wins_in_a_row(opponent, pupil, count)

  if count > 0 { streaks_are_won(record, pupil, opponent, count - 1) }
}

// From a pair's first game on, their handicap moves only by a decision that concerns them, or else
// by one step, against a pupil who has just won a full streak of games against the other.
pub proof fn handicaps_move_by_streaks(record: Record, pupil: Int, opponent: Int, count: Int) {
  require 0 < count <= record.events.size
    and record.established_pair(pupil, opponent, count) is not none

  spec moved =
    record.pair(pupil, opponent, count).step - record.pair(pupil, opponent, count - 1).step
  claim moved == 0
    or (record.events[count - 1] is :decision(decision)
      and concerns(decision.terms, pupil, opponent))
    or (moved == -1 and record.wins_in_a_row(pupil, opponent, count) >= record.rules.streak_length)
    or (moved == 1 and record.wins_in_a_row(opponent, pupil, count) >= record.rules.streak_length)

  streaks_are_won(record, pupil, opponent, count - 1)
}

// Whatever came before it, a decision gives exactly the rank or the handicap that was set.
pub proof fn decisions_take_effect(record: Record, decision: Decision, count: Int) {
  require 0 < count <= record.events.size and record.events[count - 1] == :decision(decision)

  claim if decision.terms is :regrade(regrade) {
    promotions = record.earned(regrade.pupil, count - 1).promotions
    record.earned(regrade.pupil, count) == Earned { rank: regrade.rank, wins: 0, promotions }
  }

  claim if decision.terms is :regrade(regrade) {
    every opponent: Int {
      step = rank_gap(regrade.rank, record.earned(opponent, count).rank)
      record.pair(regrade.pupil, opponent, count) == Pair { step, streak: 0 }
    }
  }

  claim if decision.terms is :handicap(set) {
    record.established_pair(set.taker, set.giver, count) == some(Pair { step: set.step, streak: 0 })
      and every pupil: Int {
        record.earned(pupil, count) == record.earned(pupil, count - 1)
      }
  }
}

// Two records that begin alike judge that beginning alike.
proof fn only_the_past_counts(one: Record, other: Record, count: Int) {
  require one.starting_ranks == other.starting_ranks and one.rules == other.rules
  require 0 <= count <= min(one.events.size, other.events.size)
  require one.events[..count] == other.events[..count]

  claim every pupil: Int { one.earned(pupil, count) == other.earned(pupil, count) }
  claim every pupil: Int {
    every opponent: Int {
      one.established_pair(pupil, opponent, count) == other.established_pair(pupil, opponent, count)
    }
  }

  claim one.verdicts(count) == other.verdicts(count)

  if count > 0 {
    only_the_past_counts(one, other, count - 1)
    prove one.events[count - 1] == other.events[count - 1]
  }
}

// Each game has one verdict, which later events leave alone.
proof fn verdicts_are_final(record: Record, start: Int, count: Int) {
  require 0 <= start <= count <= record.events.size

  claim record.verdicts(count).size == games_in(record.events[..count]).size
  claim record.verdicts(start).is_prefix_of(record.verdicts(count))

  if count > 0 { verdicts_are_final(record, min(start, count - 1), count - 1) }
}

// Two records give a game the same verdict if they differ only in decisions that come after it.
pub proof fn later_decisions_leave_verdicts(one: Record, other: Record, index: Int) {
  require one.starting_ranks == other.starting_ranks and one.rules == other.rules
  require is_in_order(one.events) and is_in_order(other.events)
  require games_in(one.events) == games_in(other.events) and 0 <= index < games_in(one.events).size
  require agree_before(
    decisions_in(one.events),
    decisions_in(other.events),
    games_in(one.events)[index].played.minutes + 1,
  )

  spec was = one.verdicts(one.events.size)
  spec now = other.verdicts(other.events.size)
  claim index < was.size and index < now.size and was[index] == now[index]

  minutes = games_in(one.events)[index].played.minutes + 1
  cut = count_before(one.events, minutes)
  timelines_begin_alike(one.events, other.events, minutes)
  earlier_games_come_first(one.events, index, minutes)
  only_the_past_counts(one, other, cut)
  verdicts_are_final(one, cut, cut)
  verdicts_are_final(one, cut, one.events.size)
  verdicts_are_final(other, cut, other.events.size)
}

// What's due for a game doesn't depend on the head start that's then used, or on who wins.
pub proof fn play_leaves_what_was_due(one: Record, index: Int, other: Record, other_index: Int) {
  require one.starting_ranks == other.starting_ranks and one.rules == other.rules
  require is_in_order(one.events) and is_in_order(other.events)
  require decisions_in(one.events) == decisions_in(other.events)

  spec games = games_in(one.events)
  spec other_games = games_in(other.events)

  require 0 <= index < games.size and 0 <= other_index < other_games.size
  require differ_in_play(games, games[index], other_games, other_games[other_index])

  spec was = one.verdicts(one.events.size)
  spec now = other.verdicts(other.events.size)
  claim index < was.size and other_index < now.size and was[index].due == now[other_index].due

  (at, other_at) = (place_of(one.events, index), place_of(other.events, other_index))
  timelines_reach_a_game_alike(
    one.events,
    at,
    other.events,
    other_at,
    games[index],
    other_games[other_index],
  )
  only_the_past_counts(one, other, at)
  due_is_the_handicap_before(one, index)
  due_is_the_handicap_before(other, other_index)
}

// A game's verdict has the pair's handicap as the events before it left it.
proof fn due_is_the_handicap_before(record: Record, index: Int) {
  require 0 <= index < games_in(record.events).size

  spec game = games_in(record.events)[index]
  spec at = place_of(record.events, index)
  spec verdicts = record.verdicts(record.events.size)
  claim index < verdicts.size
    and verdicts[index].due == record.pair(game.black, game.white, at).step

  verdicts_are_final(record, at, at)
  verdicts_are_final(record, at + 1, record.events.size)
}
