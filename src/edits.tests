// Generated changes to the sample book. There are few days and ranks, so that they interact.
import ./book { Book, Change }
import ./decision { Decision, Regrade, SetHandicap }
import ./ladder { Rules }
import ./pupil { Name, Profile }
import ./samples { book_with_announcement, december, game }
import ./score { Color }
import ./slip { Slip }

pub const class_size = 4

pub type Classmate = Int where 0 <= it < class_size
pub type SeatsAway = Int where 1 <= it < class_size
pub type Few = Int where 0 <= it <= 3
pub type FewWins = Int where 1 <= it <= 3
pub type Day = Int where 1 <= it <= 12

pub data Game { day: Day, black: Classmate, seats_away: SeatsAway, winner: Color, step: Few }

pub type Decided = regrade(Day, pupil: Classmate, ranks_up: Few) | handicap(Game)

pub type Edit =
  | record(Game)
  | correct(u8, Game)
  | remove(u8)
  | announce(Classmate)
  | withdraw(Classmate)
  | enroll(Name)
  | amend(pupil: Classmate, ranks_up: Few, is_attending: Bool)
  | set_rules(FewWins, FewWins)
  | decide(Decided)
  | correct_decision(u8, Decided)
  | remove_decision(u8)

// Counts round the class, so that nobody is their own opponent.
pub fn opponent_of(pupil: Classmate, seats_away: SeatsAway) -> Classmate {
  (pupil + seats_away) % class_size
}

pub fn Game.white(self) -> Classmate { opponent_of(@black, @seats_away) }

fn Game.slip(self) -> Slip { game(@day, @black, @white(), @winner, @step) }

// Turns a generated number into a slip's position. It's none if there's no number, or no slip.
pub fn chosen_slip(book: Book, choice: u8?) -> Size? {
  number = try choice
  count = book.history.slips.size
  if count == 0 { none } else { Size(number % count) }
}

fn Decided.decision(self) -> Decision {
  match self {
    :regrade(day, pupil, ranks_up) => Decision {
      from: december(day),
      terms: :regrade(Regrade { pupil, rank: 9 + ranks_up }),
    }
    :handicap(like) => {
      set = SetHandicap { taker: like.black, giver: like.white(), step: like.step }
      Decision { from: december(like.day), terms: :handicap(set) }
    }
  }
}

// Returns none if the edit needs a slip or a decision, and the book has none.
pub fn Edit.change(self, book: Book) -> Change? {
  decision_count = book.decisions.entries.size
  match self {
    :record(played) => :record(played.slip())
    :correct(index, played) => :correct(try chosen_slip(book, index), played.slip())
    :remove(index) => :remove(try chosen_slip(book, index))
    :announce(pupil) => :announce(pupil, december(13).date())
    :withdraw(pupil) => :withdraw(pupil)
    :enroll(name) => :enroll(Profile { name, starting_rank: 10 })
    :amend(pupil, ranks_up, is_attending) =>
      :amend(pupil, Profile { name: book.name(pupil), starting_rank: 9 + ranks_up, is_attending })
    :set_rules(streak_length, wins_to_promote) =>
      :set_rules(Rules { streak_length, wins_to_promote })
    :correct_decision(_, _) | :remove_decision(_) if decision_count == 0 => none
    :decide(decided) => :decide(decided.decision())
    :correct_decision(index, decided) =>
      :correct_decision(index % decision_count, decided.decision())
    :remove_decision(index) => :remove_decision(index % decision_count)
  }
}

pub data Saved { before: Book, change: Change, after: Book }

pub fn saves(edits: [Edit]) -> List<Saved> { saves_from(book_with_announcement(), edits) }

pub fn book_after(edits: [Edit]) -> Book {
  saves(edits).last()?.after else book_with_announcement()
}

// Makes each edit in turn, and leaves out those that the book refuses.
pub fn saves_from(take first: Book, edits: [Edit]) -> List<Saved> {
  var book = first, made = List<Saved>()
  for step in edits {
    change = step.change(book) else continue
    after = book.after(change) catch _ { continue }
    made.push(Saved { before: book, change, after })
    book = after
  }

  made
}
