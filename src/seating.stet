// A game as it's about to start, and the handicap that's due for it.
import ./book { Book, Change }
import ./handicap { Step, head_start_for }
import ./seoul_time { SeoulTime }
import ./slip { PupilId, Slip }

pub data Seating {
  played: SeoulTime,
  black: PupilId,
  white: PupilId,
  // The position in the history of the slip that this game's would replace.
  correcting: Size? = none,
} where black != white

// A seating, with the answer that `Seating.due` gave for it.
pub data Due { seating: Seating, step: Step? }

// Returns the help that Black is due, or none if the book would refuse the game. This replays the
// history, so it's too slow to call at every key.
pub fn Seating.due(self, book: Book) -> Step? {
  // What's due doesn't depend on how the game then goes, so any slip can stand in for the real one.
  trial = Slip {
    played: @played,
    black: @black,
    white: @white,
    head_start: head_start_for(0),
    ending: :resigned(:white),
  }

  tried = book.after(@change(trial)) catch _ { return none }
  index = tried.history.find(trial) else panic("the change recorded this slip")
  tried.standings().rulings[index].due
}

fn Seating.change(self, slip: Slip) -> Change {
  if @correcting is some(index) { :correct(index, slip) } else { :record(slip) }
}
