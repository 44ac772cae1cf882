// Games and decisions together, in the order that they're replayed.
import ./decision { Decision }
import ./decisions { Decisions }
import ./history { History }
import ./slip { Slip }

pub type Event = game(Slip) | decision(Decision)

pub fn timeline_of(history: History, decisions: Decisions) -> List<Event> {
  slips = history.slips
  entries = decisions.entries
  var events = List<Event>(), played = 0, decided = 0
  events.reserve(slips.size + entries.size)
  while played < slips.size or decided < entries.size {
    // Within a minute, decisions come before games.
    is_decision_next = played == slips.size
      or (decided < entries.size and entries[decided].from.minutes <= slips[played].played.minutes)

    if is_decision_next {
      events.push(:decision(entries[decided]))
      decided += 1
    } else {
      events.push(:game(slips[played]))
      played += 1
    }
  }

  events
}
