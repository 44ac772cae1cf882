// Generated changes to the sample book. There are few days and ranks, so that they interact.
import ./book { Book, Change }
import ./decision { Decision, Regrade, SetHandicap }
import ./ladder { Rules }
import ./pupil { Name, Profile }
import ./samples { book_with_announcement, december, game }
import ./score { Color }
import ./slip { Slip }

pub type Few = Int where 0 <= it <= 3
pub type FewWins = Int where 1 <= it <= 3
pub type Day = Int where 1 <= it <= 12

pub data Game { day: Day, black: Few, seats_away: Int where 1 <= it <= 3, winner: Color, step: Few }

pub type Decided = regrade(Day, pupil: Few, ranks_up: Few) | handicap(Game)

pub type Edit =
  | record(Game)
  | correct(u8, Game)
  | remove(u8)
  | announce(Few)
  | withdraw(Few)
  | enroll(Name)
  | amend(pupil: Few, ranks_up: Few, is_attending: Bool)
  | set_rules(FewWins, FewWins)
  | decide(Decided)
  | correct_decision(u8, Decided)
  | remove_decision(u8)

fn Game.slip(self) -> Slip {
  game(@day, @black, (@black + @seats_away) % 4, @winner, @step)
}

fn Decided.decision(self) -> Decision {
  match self {
    :regrade(day, pupil, ranks_up) => Decision {
      from: december(day),
      terms: :regrade(Regrade { pupil, rank: 9 + ranks_up }),
    }
    :handicap(like) => {
      set = SetHandicap { taker: like.black, giver: like.slip().white, step: like.step }
      Decision { from: december(like.day), terms: :handicap(set) }
    }
  }
}

// Returns none if the edit needs a slip or a decision, and the book has none.
pub fn Edit.change(self, book: Book) -> Change? {
  slip_count = book.history.slips.size
  decision_count = book.decisions.entries.size
  match self {
    :correct(_, _) | :remove(_) if slip_count == 0 => none
    :record(played) => :record(played.slip())
    :correct(index, played) => :correct(index % slip_count, played.slip())
    :remove(index) => :remove(index % slip_count)
    :announce(pupil) => :announce(pupil, december(13).date())
    :withdraw(pupil) => :withdraw(pupil)
    :enroll(name) => :enroll(Profile { name, starting_rank: 10 })
    :amend(pupil, ranks_up, is_attending) =>
      :amend(pupil, Profile { name: book.name(pupil), starting_rank: 9 + ranks_up, is_attending })
    :set_rules(streak_length, wins_to_promote) =>
      :set_rules(Rules { streak_length, wins_to_promote })
    :correct_decision(_, _) | :remove_decision(_) if decision_count == 0 => none
    :decide(decided) => :decide(decided.decision())
    :correct_decision(index, decided) =>
      :correct_decision(index % decision_count, decided.decision())
    :remove_decision(index) => :remove_decision(index % decision_count)
  }
}

pub data Saved { before: Book, change: Change, after: Book }

pub fn saves(edits: [Edit]) -> List<Saved> { saves_from(book_with_announcement(), edits) }

// Makes each edit in turn, and leaves out those that the book refuses.
pub fn saves_from(take first: Book, edits: [Edit]) -> List<Saved> {
  var book = first, made = List<Saved>()
  for step in edits {
    change = step.change(book) else continue
    after = book.after(change) catch _ { continue }
    made.push(Saved { before: book, change, after })
    book = after
  }

  made
}
