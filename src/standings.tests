import ./ladder { Promotion }
import ./samples { december, game, history_of, jun, mina, seoyeon }
import ./score { Color, Count, HeadStart, Tally }

// Mina has Black against Jun each day, and wins (W), loses (L) or draws (D).
fn series(results: Str, step: Step = 0, ranks: [Rank] = [10, 10, 10]) -> Standings {
  var slips = List<Slip>()
  for index, letter in results.bytes {
    slip = game(index + 1, mina, jun, if letter == 'W' { :black } else { :white }, step)
    slips.push(if letter == 'D' { drawn(slip) } else { slip })
  }

  Standings.replay(ranks, history_of(slips), Rules {})
}

fn drawn(slip: Slip) -> Slip {
  tally = Tally { territory: 40, captures: 2 }
  Slip {
    ..slip,
    head_start: HeadStart { stones: 0, komi_halves: 0 },
    ending: :counted(Count { black: tally, white: tally }),
  }
}

test "the third win in a row moves the handicap against the winner" {
  expect series("WW").pairing(mina, jun) == Pairing { step: 0, streak: 2 }
  expect series("WWW").pairing(mina, jun) == Pairing { step: -1 }
  expect series("WWW").pairing(jun, mina) == Pairing { step: 1 }
  expect series("LLL").pairing(mina, jun) == Pairing { step: 1 }
}

test "a loss or a draw ends a streak" {
  expect series(each("WWLW", "WWDW")).pairing(mina, jun) == Pairing { step: 0, streak: 1 }
}

test "wins on an old, easier handicap add nothing to a streak, but end the opponent's" {
  expect series("WWWWWW").pairing(mina, jun) == Pairing { step: -1 }
  expect series("WWWLLWL").pairing(mina, jun) == Pairing { step: -1, streak: -1 }
}

test "wins on a harder handicap than was due do count" {
  expect series("WWWLLL").pairing(mina, jun) == Pairing { step: 0 }
}

test "the handicap stops at nine stones" {
  expect series("LLLL", 9, [0, 20]).pairing(mina, jun) == Pairing { step: 9, streak: -1 }
}

test "the eighth qualifying win earns a promotion, whatever is lost in between" {
  expect series("WWWWLWWW").progress[mina] == Progress { rank: 10, wins: 7 }
  expect series("WWWWLWWWWL").progress[mina]
    == Progress { rank: 11, promotions: [Promotion { rank: 11, earned: december(9) }] }
}

test "a win with more help than the ranks call for doesn't qualify" {
  expect series("W", 3, [10, 12]).progress[mina].wins == 0
  expect series("W", 2, [10, 12]).progress[mina].wins == 1

  // Once she's promoted, an even game with Jun is too easy.
  expect series("W".repeat(9)).progress[mina].wins == 0
}

test "a promotion moves only the handicaps of pairs that haven't played" {
  standings = series("WL".repeat(8), 0, [10, 10, 10])
  expect standings.pairing(mina, seoyeon).step == -1
  expect series("WL".repeat(7) + "W").pairing(mina, jun).step == 0
}

test "there's no promotion past 9 dan" {
  expect series("W".repeat(9), 0, [38, 38]).progress[mina] == Progress { rank: 38 }
}

type ThirdPupil = Int where 0 <= it <= 2
type SmallStep = Int where 0 <= it <= 3
data Played { black: ThirdPupil, faces_next: Bool, step: SmallStep, winner: Color? }

// The model follows README.md, with streaks of two and a promotion for every three wins. It keeps a
// square table for each fact, and never resets a pupil's total of wins.
test "the replay agrees with a plain model" (start: [SmallStep; 3], games: List<Played>) {
  var help: [[Int?; 3]; 3] = [[none; 3]; 3]
  var in_a_row = [[0; 3]; 3], total = [0; 3], slips = List<Slip>()
  for index, played in games {
    black = played.black
    white = (black + if played.faces_next { 1 } else { 2 }) % 3
    gap = (start[white] + total[white] / 3 - start[black] - total[black] / 3).clamp(-9, 9)
    due = help[black][white] else gap
    (help[black][white], help[white][black]) = (due, -due)

    color = played.winner else {
      slips.push(drawn(game(index, black, white, :black)))
      (in_a_row[black][white], in_a_row[white][black]) = (0, 0)
      continue
    }

    slips.push(game(index, black, white, color, played.step))
    (winner, loser, sign) = if color is :black { (black, white, 1) } else { (white, black, -1) }
    if sign * played.step <= sign * gap and start[winner] + total[winner] / 3 < 38 {
      total[winner] += 1
    }

    if sign * played.step <= sign * due { in_a_row[winner][loser] += 1 }
    in_a_row[loser][winner] = 0
    if in_a_row[winner][loser] == 2 {
      in_a_row[winner][loser] = 0
      next = (due - sign).clamp(-9, 9)
      (help[black][white], help[white][black]) = (next, -next)
    }
  }

  // Every slip but the last game's comes in late.
  rules = Rules { streak_length: 2, wins_to_promote: 3 }
  standings = Standings.replay([start[0], start[1], start[2]], history_of(slips.reversed()), rules)
  for pupil in 0..3 {
    expect standings.progress[pupil].rank == start[pupil] + total[pupil] / 3
    expect standings.progress[pupil].wins == total[pupil] % 3
    for opponent in 0..3 {
      step = help[pupil][opponent] else continue
      streak = in_a_row[pupil][opponent] - in_a_row[opponent][pupil]
      expect standings.pairing(pupil, opponent) == Pairing { step, streak }
    }
  }
}
