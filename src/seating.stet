// A game as it's about to start, and the handicap that's due for it.
import ./academy { Academy }
import ./book { Book, Change }
import ./handicap { Step, head_start_for }
import ./ladder_spec { Record, play_leaves_what_was_due }
import ./seoul_time { SeoulTime }
import ./slip { PupilId, Slip }
import ./timeline { Event, differ_in_play, timeline_of }

pub data Seating {
  played: SeoulTime,
  black: PupilId,
  white: PupilId,
  // The position in the history of the slip that this game's would replace.
  correcting: Size? = none,
} where black != white

pub type Due =
  // The help that Black is due.
  | handicap(Step)
  // Nothing is due, since a player has this other game in that minute.
  | clash(Slip)

// A seating, with the answer that `Seating.due` gave for it.
pub data Lookup { seating: Seating, due: Due }

// This replays the history, so it's too slow to call at every key.
pub fn Seating.due(self, book: Book) -> Due {
  // There's a clash just when the book would refuse the game's slip.
  claim every slip: Slip {
    if @is_for(slip) { (result is :clash(_)) == (book.after(@change(slip)) fails) }
  }

  // That's just when a player has another game in this minute, and it names one of those games.
  claim match result {
    :clash(found) => any index, slip in book.history.slips {
      slip == found and @is_taken_by(index, slip)
    }
    :handicap(_) => every index, slip in book.history.slips { not @is_taken_by(index, slip) }
  }

  trial = @trial_slip()
  tried = book.after(@change(trial)) catch refusal {
    :clash(recorded) = refusal else panic("a form seats only pupils who are enrolled")
    return :clash(recorded)
  }

  index = tried.history.find(trial) else panic("the change recorded this slip")
  :handicap(tried.standings().rulings[index].due)
}

// What's due doesn't depend on how the game then goes, so any slip can stand in for the real one.
fn Seating.trial_slip(self) -> Slip {
  Slip {
    played: @played,
    black: @black,
    white: @white,
    head_start: head_start_for(0),
    ending: :resigned(:white),
  }
}

pub fn Seating.change(self, slip: Slip) -> Change {
  if @correcting is some(index) { :correct(index, slip) } else { :record(slip) }
}

pub spec fn Seating.is_for(self, slip: Slip) -> Bool {
  slip.played == @played and slip.black == @black and slip.white == @white
}

// The slip at this position is another game of either player's in the same minute.
pub spec fn Seating.is_taken_by(self, index: Size, slip: Slip) -> Bool {
  @correcting != some(index)
    and slip.played == @played
    and (slip.involves(@black) or slip.involves(@white))
}

// Whatever head start and result its slip then has, a game is judged by what was said to be due.
pub proof fn games_are_judged_by_what_was_due(
  seating: Seating,
  book: Book,
  due: Due,
  slip: Slip,
  after: Academy,
  index: Size,
) {
  require due == seating.due(book)
  require seating.is_for(slip)
  require book.after(seating.change(slip)) returns changed and identical(after.book, changed)
  require after.book.history.slips.get(index) == some(slip)

  // The two replays make these calls, so this rules out nothing more.
  spec trial = seating.trial_slip()

  require after.book.standings() returns _
  require timeline_of(after.book.history, after.book.decisions) returns _
  require if book.after(seating.change(trial)) returns tried {
    timeline_of(tried.history, tried.decisions) returns _
  }

  claim due is :handicap(step) and after.standings.rulings.get(index)?.due == some(step)

  // The slip has no `*` if it has the head start that would be filled in.
  claim if due is :handicap(step) and step >= 0 and slip.head_start == head_start_for(step) {
    after.followed_ladder(index)
  }

  // The trial's book and the real one differ only in how this game went.
  if book.after(seating.change(trial)) returns tried
      and tried.history.find(trial) is some(trial_index)
      and tried.standings() returns standings
      and timeline_of(tried.history, tried.decisions) returns tried_events
      and timeline_of(after.book.history, after.book.decisions) returns events {
    one = record_of(after.book, events)
    other = record_of(tried, tried_events)
    prove differ_in_play(after.book.history.slips, slip, tried.history.slips, trial)
    play_leaves_what_was_due(one, index, other, trial_index)
    prove after.standings.verdicts()[index].due == standings.verdicts()[trial_index].due
  }
}

spec fn record_of(book: Book, events: [Event]) -> Record {
  Record {
    starting_ranks: book.pupils.map(pupil => pupil.profile.starting_rank),
    events,
    rules: book.rules,
  }
}
