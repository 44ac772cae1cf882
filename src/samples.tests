// Pupils and slips that several modules' tests share.
import ./handicap { Step, head_start_for }
import ./history { History }
import ./score { Color }
import ./seoul_time { SeoulTime }
import ./slip { PupilId, Slip }

pub const mina = 0
pub const jun = 1
pub const seoyeon = 2
pub const minho = 3

// Returns four in the afternoon, on a day that's counted from 1 December 2026.
pub fn december(day: Int) -> SeoulTime {
  first = SeoulTime.read("2026-12-01 16:00") else panic("that's a time")
  SeoulTime { minutes: first.minutes + (day - 1) * 24 * 60 }
}

// Returns a game that was won by resignation.
pub fn game(day: Int, black: PupilId, white: PupilId, winner: Color, step: Step = 0) -> Slip {
  Slip {
    played: december(day),
    black,
    white,
    head_start: head_start_for(step),
    ending: :resigned(if winner is :black { :white } else { :black }),
  }
}

pub fn history_of(slips: [Slip]) -> History {
  var history = History.new()
  for slip in slips { history.add(slip) }
  history
}
