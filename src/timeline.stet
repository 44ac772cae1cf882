// Games and decisions together, in the order that they're replayed.
import ./decision { Decision }
import ./decisions { Decisions }
import ./history { History }
import ./slip { Slip }

pub type Event = game(Slip) | decision(Decision)

pub spec fn Event.minutes(self) -> Int {
  match self {
    :game(slip) => slip.played.minutes
    :decision(decision) => decision.from.minutes
  }
}

// Within a minute, regrades come first, then set handicaps, then games.
spec fn Event.turn(self) -> Int {
  :decision(decision) = self else return 3
  if decision.terms is :regrade(_) { 1 } else { 2 }
}

spec fn Event.is_before(self, other: Event) -> Bool {
  if @minutes() != other.minutes() { return @minutes() < other.minutes() }
  if @turn() != other.turn() { return @turn() < other.turn() }
  match (self, other) {
    (:game(one), :game(another)) => one.is_before(another)
    (:decision(one), :decision(another)) => one.is_before(another)
    else => false
  }
}

pub spec fn is_in_order(events: [Event]) -> Bool {
  every j in 0..events.size {
    every i in 0..j { events[i].is_before(events[j]) }
  }
}

pub spec fn games_in(events: [Event]) -> List<Slip> {
  events.filter_map(event => if event is :game(slip) { some(slip) } else { none })
}

pub spec fn decisions_in(events: [Event]) -> List<Decision> {
  events.filter_map(event => if event is :decision(decision) { some(decision) } else { none })
}

pub fn timeline_of(history: History, decisions: Decisions) -> List<Event> {
  // Each game and each decision is there once, at its own time.
  claim games_in(result) == history.slips and decisions_in(result) == decisions.entries
  claim is_in_order(result)

  slips = history.slips
  entries = decisions.entries
  var events = List<Event>(), played = 0, decided = 0
  events.reserve(slips.size + entries.size)
  while played < slips.size or decided < entries.size {
    invariant 0 <= played <= slips.size and 0 <= decided <= entries.size
    invariant games_in(events) == slips[..played] and decisions_in(events) == entries[..decided]

    // What's merged so far is in order, and comes before all that's left.
    invariant is_in_order(events)
    invariant every event in events {
      (played == slips.size or event.is_before(:game(slips[played])))
        and (decided == entries.size or event.is_before(:decision(entries[decided])))
    }

    is_decision_next = played == slips.size
      or (decided < entries.size and entries[decided].from.minutes <= slips[played].played.minutes)

    if is_decision_next {
      events.push(:decision(entries[decided]))
      decided += 1
    } else {
      events.push(:game(slips[played]))
      played += 1
    }
  }

  events
}

// How many of these events come before that minute.
pub spec fn count_before(events: [Event], minutes: Int) -> Int {
  events.find_where(event => event.minutes() >= minutes) else events.size
}

proof fn events_come_from_lists(events: [Event]) {
  claim every slip: Slip { events.has(:game(slip)) == games_in(events).has(slip) }
  claim every decision: Decision {
    events.has(:decision(decision)) == decisions_in(events).has(decision)
  }
}

proof fn order_is_unique(one: [Event], other: [Event]) {
  require is_in_order(one) and is_in_order(other)
  require (every event in one { other.has(event) }) and every event in other { one.has(event) }

  claim one == other
}

// Decisions from a given minute on make no difference to the timeline before it.
pub proof fn timelines_begin_alike(one: [Event], other: [Event], minutes: Int) {
  require is_in_order(one) and is_in_order(other) and games_in(one) == games_in(other)
  require agree_before(decisions_in(one), decisions_in(other), minutes)

  claim one[..count_before(one, minutes)] == other[..count_before(other, minutes)]

  // The two beginnings have the same events, and there's only one way to order those.
  events_come_from_lists(one)
  events_come_from_lists(other)
  prove every event in one {
    if event.minutes() < minutes { other.has(event) }
  }

  prove every event in other {
    if event.minutes() < minutes { one.has(event) }
  }

  order_is_unique(one[..count_before(one, minutes)], other[..count_before(other, minutes)])
}

pub spec fn agree_before(one: [Decision], other: [Decision], minutes: Int) -> Bool {
  (every decision in one { decision.from.minutes >= minutes or other.has(decision) })
    and every decision in other { decision.from.minutes >= minutes or one.has(decision) }
}

// The timeline before a given minute has every game that was played before it.
pub proof fn earlier_games_come_first(events: [Event], index: Int, minutes: Int) {
  require is_in_order(events) and 0 <= index < games_in(events).size
  require games_in(events)[index].played.minutes < minutes

  spec cut = count_before(events, minutes)
  claim index < games_in(events[..cut]).size

  prove every slip in games_in(events[cut..]) { slip.played.minutes >= minutes }
}

// The position in the timeline of the game with this index.
pub spec fn place_of(events: [Event], index: Int) -> Int {
  decreases events.size
  claim if 0 <= index < games_in(events).size {
    0 <= result < events.size
      and events[result] == :game(games_in(events)[index])
      and games_in(events[..result]).size == index
  }

  if events.size == 0 { return 0 }
  earlier = events[..events.size - 1]
  if index < games_in(earlier).size { place_of(earlier, index) } else { earlier.size }
}

// The two lists differ only in how one game went: its head start, or its ending.
pub spec fn differ_in_play(one: [Slip], game: Slip, other: [Slip], replayed: Slip) -> Bool {
  game.played == replayed.played
    and game.black == replayed.black
    and game.white == replayed.white
    and (every slip in one { slip == game or other.has(slip) })
    and every slip in other { slip == replayed or one.has(slip) }
}

// How a game went makes no difference to the timeline before it.
pub proof fn timelines_reach_a_game_alike(
  one: [Event],
  at: Int,
  other: [Event],
  other_at: Int,
  game: Slip,
  replayed: Slip,
) {
  require is_in_order(one) and is_in_order(other) and decisions_in(one) == decisions_in(other)
  require 0 <= at < one.size and one[at] == :game(game)
  require 0 <= other_at < other.size and other[other_at] == :game(replayed)
  require differ_in_play(games_in(one), game, games_in(other), replayed)

  claim one[..at] == other[..other_at]

  // Whatever comes before the game in either timeline also comes before it in the other.
  events_come_from_lists(one)
  events_come_from_lists(other)
  prove every event in one[..at] { event.is_before(:game(replayed)) and other.has(event) }
  prove every event in other[..other_at] { event.is_before(:game(game)) and one.has(event) }
  order_is_unique(one[..at], other[..other_at])
}
