// Games and decisions together, in the order that they're replayed.
import ./decision { Decision }
import ./decisions { Decisions }
import ./history { History }
import ./slip { Slip }

pub type Event = game(Slip) | decision(Decision)

pub spec fn Event.minutes(self) -> Int {
  match self {
    :game(slip) => slip.played.minutes
    :decision(decision) => decision.from.minutes
  }
}

// Within a minute, regrades come first, then set handicaps, then games.
spec fn Event.turn(self) -> Int {
  :decision(decision) = self else return 3
  if decision.terms is :regrade(_) { 1 } else { 2 }
}

spec fn Event.is_before(self, other: Event) -> Bool {
  if @minutes() != other.minutes() { return @minutes() < other.minutes() }
  if @turn() != other.turn() { return @turn() < other.turn() }
  match (self, other) {
    (:game(one), :game(another)) => one.is_before(another)
    (:decision(one), :decision(another)) => one.is_before(another)
    else => false
  }
}

spec fn is_in_order(events: [Event]) -> Bool {
  every j in 0..events.size {
    every i in 0..j { events[i].is_before(events[j]) }
  }
}

pub spec fn games_in(events: [Event]) -> List<Slip> {
  events.filter_map(event => if event is :game(slip) { some(slip) } else { none })
}

spec fn decisions_in(events: [Event]) -> List<Decision> {
  events.filter_map(event => if event is :decision(decision) { some(decision) } else { none })
}

pub fn timeline_of(history: History, decisions: Decisions) -> List<Event> {
  // Each game and each decision is there once, at its own time.
  claim games_in(result) == history.slips and decisions_in(result) == decisions.entries
  claim is_in_order(result)

  slips = history.slips
  entries = decisions.entries
  var events = List<Event>(), played = 0, decided = 0
  events.reserve(slips.size + entries.size)
  while played < slips.size or decided < entries.size {
    invariant 0 <= played <= slips.size and 0 <= decided <= entries.size
    invariant games_in(events) == slips[..played] and decisions_in(events) == entries[..decided]
    invariant is_in_order(events)
    invariant every event in events {
      (played == slips.size or event.is_before(:game(slips[played])))
        and (decided == entries.size or event.is_before(:decision(entries[decided])))
    }

    is_decision_next = played == slips.size
      or (decided < entries.size and entries[decided].from.minutes <= slips[played].played.minutes)

    if is_decision_next {
      events.push(:decision(entries[decided]))
      decided += 1
    } else {
      events.push(:game(slips[played]))
      played += 1
    }
  }

  events
}
