import ./decision { Decision, SetHandicap, TakenStep }
import ./edits { Classmate, Few, FewWins, SeatsAway, class_size, opponent_of }
import ./ladder { Promotion }
import ./samples { december, decisions_of, game, history_of, jun, mina, seoyeon }
import ./score { Color, Count, HeadStart, Tally }

// Mina has Black against Jun each day, and wins (W), loses (L) or draws (D).
fn series(results: Str, step: Step = 0, ranks: [Rank] = [10, 10, 10]) -> Standings {
  var slips = List<Slip>()
  for index, letter in results.bytes {
    slip = game(index + 1, mina, jun, if letter == 'W' { :black } else { :white }, step)
    slips.push(if letter == 'D' { drawn(slip) } else { slip })
  }

  Standings.replay(ranks, history_of(slips), Decisions.new(), Rules {})
}

fn drawn(slip: Slip) -> Slip {
  tally = Tally { territory: 40, captures: 2 }
  Slip {
    ..slip,
    head_start: HeadStart { stones: 0, komi_halves: 0 },
    ending: :counted(Count { black: tally, white: tally }),
  }
}

test "the third win in a row moves the handicap against the winner" {
  expect series("WW").pairing(mina, jun) == Pairing { step: 0, streak: 2 }
  expect series("WWW").pairing(mina, jun) == Pairing { step: -1 }
  expect series("WWW").pairing(jun, mina) == Pairing { step: 1 }
  expect series("LLL").pairing(mina, jun) == Pairing { step: 1 }
}

test "a loss or a draw ends a streak" {
  expect series(each("WWLW", "WWDW")).pairing(mina, jun) == Pairing { step: 0, streak: 1 }
}

test "wins on an old, easier handicap add nothing to a streak, but end the opponent's" {
  expect series("WWWWWW").pairing(mina, jun) == Pairing { step: -1 }
  expect series("WWWLLWL").pairing(mina, jun) == Pairing { step: -1, streak: -1 }
}

test "wins on a harder handicap than was due do count" {
  expect series("WWWLLL").pairing(mina, jun) == Pairing { step: 0 }
}

test "the handicap stops at nine stones" {
  expect series("LLLL", 9, [0, 20]).pairing(mina, jun) == Pairing { step: 9, streak: -1 }
}

test "the eighth qualifying win earns a promotion, whatever is lost in between" {
  expect series("WWWWLWWW").progress[mina] == Progress { rank: 10, wins: 7 }
  expect series("WWWWLWWWWL").progress[mina]
    == Progress { rank: 11, promotions: [Promotion { rank: 11, earned: december(9) }] }
}

test "a win with more help than both the handicap and the ranks call for doesn't qualify" {
  expect series("W", 3, [10, 12]).progress[mina].wins == 0
  expect series("W", 2, [10, 12]).progress[mina].wins == 1

  // Once their handicap has moved and she's promoted, an even game with Jun is too easy.
  expect series("W".repeat(9)).progress[mina].wins == 0
}

test "a win from ten or more ranks above never qualifies, whatever the head start" {
  step = each(0..=9)
  expect series("L", step, [0, each(10, 11, 30)]).progress[jun].wins == 0
  expect series("W", step, [each(10, 11, 30), 0]).progress[mina].wins == 0
  expect series("L", 9, [0, 9]).progress[jun].wins == 1
}

test "the gap closes when the weaker pupil earns a rank" {
  // Jun wins four games, but only the last comes after Mina's eighth win.
  standings = series("WWL".repeat(4), 9, [0, 10])
  expect standings.progress[mina].rank == 1 and standings.progress[jun].wins == 1
}

test "a promotion moves only the handicaps of pairs that haven't played" {
  standings = series("WL".repeat(8), 0, [10, 10, 10])
  expect standings.pairing(mina, seoyeon).step == -1
  expect series("WL".repeat(7) + "W").pairing(mina, jun).step == 0
}

test "there's no promotion past 9 dan" {
  expect series("W".repeat(9), 0, [38, 38]).progress[mina] == Progress { rank: 38 }
}

type Nudge = Int where -2 <= it <= 2

// Pupils start close together, about nine stones apart, close to 9d, or anywhere.
type Start = beginner(Few) | far_ahead(Few) | near_top(Few) | anywhere(Rank)

// The nudge is in half points of komi, so that games fall on both sides of each limit.
type Setup = at_step(Step) | near_handicap(Nudge) | near_ranks(Nudge) | unusual(HeadStart)

data Played { black: Classmate, seats_away: SeatsAway, setup: Setup, winner: Color? }

fn Start.rank(self) -> Rank {
  match self {
    :beginner(above) => above
    :far_ahead(above) => 8 + above
    :near_top(below) => 38 - below
    :anywhere(rank) => rank
  }
}

// What 0 to 9 stones, or steps, are worth to Black at komi 0.5, in half points.
const stones_worth = [12, 12, 38, 64, 90, 116, 142, 168, 194, 220]

fn step_worth(step: Int) -> Int { step.sign() * stones_worth[step.abs()] }

// Returns a head start that's worth this step to Black, but for the nudge.
fn nudged(step: Int, nudge: Nudge) -> HeadStart {
  if step >= 2 { return HeadStart { stones: step, komi_halves: 1 + nudge } }
  HeadStart { stones: 0, komi_halves: 13 - step_worth(step) + nudge }
}

// The model follows README.md. It keeps a square table for each fact, and resets a pupil's total of
// wins only at a regrade.
type Model {
  start: List<Rank>,
  rules: Rules,
  help: [[Int?; class_size]; class_size] = [[none; class_size]; class_size],
  in_a_row: [[Int; class_size]; class_size] = [[0; class_size]; class_size],
  total: [Int; class_size] = [0; class_size],
}

fn Model.rank(self, pupil: Int) -> Int { @start[pupil] + @total[pupil] / @rules.wins_to_promote }

fn Model.gap(self, pupil: Int, opponent: Int) -> Int {
  (@rank(opponent) - @rank(pupil)).clamp(-9, 9)
}

fn Model.due(self, pupil: Int, opponent: Int) -> Int {
  @help[pupil][opponent] else @gap(pupil, opponent)
}

fn Model.slip(self, day: Int, played: Played) -> Slip {
  (black, white) = (played.black, opponent_of(played.black, played.seats_away))
  color = played.winner else return drawn(game(day, black, white, :black))
  head_start = match played.setup {
    :at_step(step) => nudged(step, 0)
    :near_handicap(nudge) => nudged(@due(black, white), nudge)
    :near_ranks(nudge) => nudged(@gap(black, white), nudge)
    :unusual(used) => used
  }

  Slip { ..game(day, black, white, color), head_start }
}

fn Model.play(edit self, slip: Slip, won_by: Color?) -> Ruling {
  Slip { black, white, head_start, .. } = slip
  (gap, due) = (@gap(black, white), @due(black, white))
  (@help[black][white], @help[white][black]) = (due, -due)
  color = won_by else {
    (@in_a_row[black][white], @in_a_row[white][black]) = (0, 0)
    return Ruling { due }
  }

  (winner, loser, sign) = if color is :black { (black, white, 1) } else { (white, black, -1) }
  used = stones_worth[head_start.stones] + 1 - head_start.komi_halves
  exceeds_handicap = sign * used > sign * step_worth(due)
  exceeds_ranks = sign * used > sign * step_worth(gap)
  is_barred = @rank(winner) == 38 or @rank(winner) >= @rank(loser) + 10
  ruling = Ruling {
    due,
    adds_to_streak: not exceeds_handicap,
    qualifies: not (exceeds_handicap and exceeds_ranks) and not is_barred,
  }

  if ruling.qualifies { @total[winner] += 1 }
  if ruling.adds_to_streak { @in_a_row[winner][loser] += 1 }
  @in_a_row[loser][winner] = 0
  if @in_a_row[winner][loser] == @rules.streak_length {
    @in_a_row[winner][loser] = 0
    next = (due - sign).clamp(-9, 9)
    (@help[black][white], @help[white][black]) = (next, -next)
  }

  ruling
}

type Regrades = List<(Classmate, Start)> where it.size <= 2
type Handicaps = List<(Classmate, SeatsAway, TakenStep)> where it.size <= 2

// The decisions of one minute, and the game that starts in it.
data Minute { regrades: Regrades, handicaps: Handicaps, game: Played? }

// A minute's regrades all happen at once, so their order can't matter here.
fn Model.regrade(edit self, ranks: Map<Int, Rank>) {
  for pupil, rank in ranks { (@start[pupil], @total[pupil]) = (rank, 0) }
  for pupil in 0..class_size {
    for opponent in 0..class_size {
      if (ranks.has(pupil) or ranks.has(opponent)) and @help[pupil][opponent] is not none {
        @set_handicap(pupil, opponent, @gap(pupil, opponent))
      }
    }
  }
}

fn Model.set_handicap(edit self, taker: Int, giver: Int, step: Int) {
  (@help[taker][giver], @help[giver][taker]) = (step, -step)
  (@in_a_row[taker][giver], @in_a_row[giver][taker]) = (0, 0)
}

// Returns the minute's decisions, without any second one for a pupil or a pair.
fn Model.decide(edit self, day: Int, minute: Minute) -> List<Decision> {
  var ranks = Map<Int, Rank>(), pairs = Set<(Int, Int)>(), made = List<Terms>()
  for (pupil, start) in minute.regrades { ranks[pupil] = start.rank() }
  for pupil, rank in ranks { made.push(:regrade(Regrade { pupil, rank })) }
  @regrade(ranks)

  for (taker, seats_away, step) in minute.handicaps {
    giver = opponent_of(taker, seats_away)
    if pairs.has((taker, giver)) or pairs.has((giver, taker)) { continue }
    pairs.add((taker, giver))
    made.push(:handicap(SetHandicap { taker, giver, step }))
    @set_handicap(taker, giver, step)
  }

  made.map(terms => Decision { from: december(day), terms })
}

test "the replay agrees with a plain model" (
  starts: [Start; class_size],
  streak_length: FewWins,
  wins_to_promote: FewWins,
  games: List<Played>,
) {
  check_replay(starts, Rules { streak_length, wins_to_promote }, only_games(games))
}

test "the replay agrees with the model when there are decisions among the games" (
  starts: [Start; class_size],
  streak_length: FewWins,
  wins_to_promote: FewWins,
  lessons: List<(Minute, List<Played>)>,
) {
  minutes = lessons.flat_map(((minute, games)) => [minute] + only_games(games))
  check_replay(starts, Rules { streak_length, wins_to_promote }, minutes)
}

fn only_games(games: [Played]) -> List<Minute> {
  games.map(played => Minute { regrades: [], handicaps: [], game: played })
}

fn check_replay(starts: [Start], rules: Rules, minutes: [Minute]) {
  ranks = starts.map(start => start.rank())
  var model = Model { start: ranks, rules }
  var slips = List<Slip>(), decided = List<Decision>(), rulings = List<Ruling>()
  for day, minute in minutes {
    decided += model.decide(day, minute)
    played = minute.game else continue
    slip = model.slip(day, played)
    slips.push(slip)
    rulings.push(model.play(slip, played.winner))
  }

  // Everything is entered from the last to the first.
  standings =
    Standings.replay(ranks, history_of(slips.reversed()), decisions_of(decided.reversed()), rules)
  expect standings.rulings == rulings
  for pupil in 0..class_size {
    expect standings.progress[pupil].rank == model.rank(pupil)
    expect standings.progress[pupil].wins == model.total[pupil] % rules.wins_to_promote
    for opponent in 0..class_size {
      streak = model.in_a_row[pupil][opponent] - model.in_a_row[opponent][pupil]
      expect standings.pairing(pupil, opponent)
        == Pairing { step: model.due(pupil, opponent), streak }
      expect standings.is_established(pupil, opponent) == (model.help[pupil][opponent] is not none)
    }
  }
}
