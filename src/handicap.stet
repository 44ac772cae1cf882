// The steps of the handicap ladder, and the head start that each one stands for.
import ./rank { Rank }
import ./score { Color, HeadStart, max_stones }

// In half points.
const even_komi = 13
const handicap_komi = 1

// Komi pays for half a move, so an extra stone is worth twice that.
const stone_worth = 2 * even_komi

// The help that one pupil gets against another. 0 is an even game, 1 is Black without the usual
// komi, and 2 to 9 are stones. It's negative for the pupil who gives the help.
pub type Step = Int where -max_stones <= it <= max_stones

// The ladder ends at nine stones, however far apart two pupils are.
pub fn nearest_step(steps: Int) -> Step { steps.clamp(-max_stones, max_stones) }

pub fn step_for_ranks(own: Rank, opponent: Rank) -> Step {
  // The weaker pupil gets a step for each rank between them.
  claim result == max(-9, min(opponent - own, 9))

  nearest_step(opponent - own)
}

// Whoever gets the help plays Black.
pub fn head_start_for(step: Step) -> HeadStart {
  claim result.stones == if -1 <= step <= 1 { 0 } else { max(step, -step) }
  claim result.komi_halves == if step == 0 { 13 } else { 1 }

  HeadStart {
    stones: if step.abs() < 2 { 0 } else { step.abs() },
    komi_halves: if step == 0 { even_komi } else { handicap_komi },
  }
}

// Returns what a head start is worth to a player in half points, compared with an even game.
fn worth(head_start: HeadStart, player: Color) -> Int {
  extra_moves = max(head_start.stones - 1, 0)
  to_black = extra_moves * stone_worth + even_komi - head_start.komi_halves
  if player is :black { to_black } else { -to_black }
}

// The komi that makes a game with these stones as good for Black as the step `due`. It's 6.5 at
// even and 0.5 one step up, and after that 13 points pay for each step or stone. Steps below even
// mirror those above it.
spec fn fair_komi_halves(stones: Int, due: Int) -> Int {
  for_stones = if stones == 0 { 0 } else { 26 * (stones - 1) }
  if due > 0 { return for_stones + 1 - 26 * (due - 1) }
  if due < 0 { return for_stones + 25 + 26 * (-due - 1) }
  for_stones + 13
}

pub spec fn gave_no_extra_help(used: HeadStart, player: Color, due: Int) -> Bool {
  match player {
    :black => used.komi_halves >= fair_komi_halves(used.stones, due)
    :white => used.komi_halves <= fair_komi_halves(used.stones, -due)
  }
}

// Says whether a player had no more help in a game than the step that they were due.
pub fn is_within(used: HeadStart, player: Color, due: Step) -> Bool {
  claim result == gave_no_extra_help(used, player, due)

  worth(used, player) <= worth(head_start_for(due), if due < 0 { :white } else { :black })
}

// A game at any step of the ladder is within that step and those above it, and no others.
pub proof fn steps_are_ordered(used: Step, due: Step) {
  require used >= 0

  claim is_within(head_start_for(used), :black, due) == (used <= due)
  claim is_within(head_start_for(used), :white, due) == (-used <= due)
}

// Describes a pair's handicap, where `step` is the help that `name` gets.
pub fn step_text(step: Step, name: Str, opponent: Str) -> Text {
  receiver = if step > 0 { name } else { opponent }
  match step.abs() {
    0 => "even"
    1 => "{receiver} takes Black"
    stones => "{receiver} takes {stones} stones"
  }
}
