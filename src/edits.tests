// Generated changes to the sample book. There are few days and ranks, so that they interact.
import ./book { Book, Change }
import ./ladder { Rules }
import ./pupil { Name, Profile }
import ./samples { book_with_announcement, december, game }
import ./score { Color }
import ./slip { Slip }

pub type Few = Int where 0 <= it <= 3
pub type FewWins = Int where 1 <= it <= 3
pub type Day = Int where 1 <= it <= 12

pub data Game { day: Day, black: Few, seats_away: Int where 1 <= it <= 3, winner: Color, step: Few }

pub type Edit =
  | record(Game)
  | correct(u8, Game)
  | remove(u8)
  | announce(Few)
  | withdraw(Few)
  | enroll(Name)
  | amend(pupil: Few, ranks_up: Few, is_attending: Bool)
  | set_rules(FewWins, FewWins)

fn Game.slip(self) -> Slip {
  game(@day, @black, (@black + @seats_away) % 4, @winner, @step)
}

// Returns none if the edit needs a slip and the book has none.
pub fn Edit.change(self, book: Book) -> Change? {
  slip_count = book.history.slips.size
  match self {
    :correct(_, _) | :remove(_) if slip_count == 0 => none
    :record(played) => :record(played.slip())
    :correct(index, played) => :correct(index % slip_count, played.slip())
    :remove(index) => :remove(index % slip_count)
    :announce(pupil) => :announce(pupil, december(13).date())
    :withdraw(pupil) => :withdraw(pupil)
    :enroll(name) => :enroll(Profile { name, starting_rank: 10 })
    :amend(pupil, ranks_up, is_attending) =>
      :amend(pupil, Profile { name: book.name(pupil), starting_rank: 9 + ranks_up, is_attending })
    :set_rules(streak_length, wins_to_promote) =>
      :set_rules(Rules { streak_length, wins_to_promote })
  }
}

pub data Saved { before: Book, change: Change, after: Book }

// Makes each edit in turn, and leaves out those that the book refuses.
pub fn saves(edits: [Edit]) -> List<Saved> {
  var book = book_with_announcement(), made = List<Saved>()
  for step in edits {
    change = step.change(book) else continue
    after = book.after(change) catch _ { continue }
    made.push(Saved { before: book, change, after })
    book = after
  }

  made
}
