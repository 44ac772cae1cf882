// The record of one game.
import ./score { Color, Ending, HeadStart }
import ./seoul_time { SeoulTime }

// A pupil's position in the roster. Pupils are never removed, so it doesn't change.
pub type PupilId = Size

pub data Slip {
  played: SeoulTime,
  black: PupilId,
  white: PupilId,
  // What was actually on the board, whatever the ladder called for.
  head_start: HeadStart,
  ending: Ending,
} where black != white

// Returns none for a draw.
pub fn Slip.winner(self) -> Color? {
  // A game is decided by its resignation, or by its count with the komi that was used.
  claim match @ending {
    :resigned(loser) => result is some(color) and color != loser
    :counted(count) => {
      lead = count.black_lead(@head_start.komi_halves)
      (result == some(:black)) == (lead > 0) and (result == some(:white)) == (lead < 0)
    }
  }

  @ending.winner(@head_start.komi_halves)
}

pub fn Slip.notation(self) -> Text { @ending.notation(@head_start.komi_halves) }

pub fn Slip.player(self, color: Color) -> PupilId {
  if color is :black { @black } else { @white }
}

pub fn Slip.opponent(self, color: Color) -> PupilId {
  if color is :black { @white } else { @black }
}

pub fn Slip.involves(self, pupil: PupilId) -> Bool { pupil == @black or pupil == @white }

// Nobody can start two games in one minute. If they could, only the order in which the slips were
// entered would say which came first.
pub fn Slip.clashes_with(self, other: Slip) -> Bool {
  spec shares_a_player = any pupil in [@black, @white] {
    pupil == other.black or pupil == other.white
  }

  claim result == (@played.minutes == other.played.minutes and shares_a_player)

  @played == other.played and (@involves(other.black) or @involves(other.white))
}

// Games that start in the same minute have different players, so Black's id settles the tie.
pub fn Slip.is_before(self, other: Slip) -> Bool {
  claim if @played != other.played { result == (@played.minutes < other.played.minutes) }

  @played.minutes < other.played.minutes or (@played == other.played and @black < other.black)
}
