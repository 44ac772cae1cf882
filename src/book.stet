// All that teachers have entered, and the changes that they can make to it. Standings aren't kept
// here. They're replayed from it.
import json { Json }
import time
import unicode
import ./history { History }
import ./ladder { Rules }
import ./ladder_spec { Record }
import ./pupil { Profile, Pupil }
import ./rank { rank_text }
import ./slip { PupilId, Slip }
import ./standings { Standings }

pub type Book {
  pub readonly rules: Rules,
  pub readonly pupils: List<Pupil>,
  pub readonly history: History,
}
  claim every slip in @history.slips { slip.black < @pupils.size and slip.white < @pupils.size }

pub Book is Json { is_saved = true }

// A slip is named by its position in the history.
pub type Change =
  | enroll(Profile)
  | amend(PupilId, Profile)
  | record(Slip)
  | correct(Size, Slip)
  | remove(Size)
  | announce(PupilId, time.Date)
  | withdraw(PupilId)
  | set_rules(Rules)

pub type Refusal = name_taken | unknown_pupil | clash(Slip) | not_earned | not_announced

pub fn Book.new() -> Book { Book { rules: Rules {}, pupils: [], history: History.new() } }

pub fn Book.name(self, pupil: PupilId) -> Str { @pupils[pupil].profile.name }

pub fn Book.name_and_rank(self, pupil: PupilId) -> Text {
  "{@name(pupil)}, {rank_text(@pupils[pupil].rank())}"
}

pub fn Book.find_pupil(self, name: Str) -> PupilId? {
  key = unicode.name_key(name)
  @pupils.find_where(pupil => unicode.name_key(pupil.profile.name) == key)
}

pub fn Book.standings(self) -> Standings {
  // Every slip is replayed from the starting ranks, whatever was announced and whoever has left.
  spec starting_ranks = @pupils.map(pupil => pupil.profile.starting_rank)
  claim result.follow(
    Record { starting_ranks, games: @history.slips, rules: @rules },
    @history.slips.size,
  )

  Standings.replay(@pupils.map(pupil => pupil.profile.starting_rank), @history, @rules)
}

// Returns the book as it would be after a change.
pub fn Book.after(self, change: Change) -> Book fails Refusal {
  // An announcement stays, unless the change is to withdraw one from that very pupil.
  claim if succeeds {
    result.pupils.size >= @pupils.size and every id in 0..@pupils.size {
      change == :withdraw(id) or every announcement in @pupils[id].announcements {
        result.pupils[id].announcements.has(announcement)
      }
    }
  }

  // A slip stays exactly as it was entered, unless the change is to correct or remove that slip.
  claim if succeeds {
    every index in 0..@history.slips.size {
      change.target_slip() == some(index) or result.history.slips.has(@history.slips[index])
    }
  }

  // The slip that's entered is kept as it is, and no other appears.
  claim if succeeds and change.new_slip() is some(slip) { result.history.slips.has(slip) }
  claim if succeeds {
    every slip in result.history.slips {
      @history.slips.has(slip) or change.new_slip() == some(slip)
    }
  }

  // A slip is never refused for being late.
  claim if change is :record(slip) and max(slip.black, slip.white) < @pupils.size {
    fails == @history.slips.any(recorded => recorded.clashes_with(slip))
  }

  var book = copy self
  match change {
    :enroll(profile) => book.enroll(Pupil.new(profile))
    :amend(id, profile) => book.amend(id, profile)
    :record(slip) => book.record(slip)
    :correct(index, slip) => {
      book.history.remove(index)
      book.record(slip)
    }
    :remove(index) => book.history.remove(index)
    :announce(id, date) => book.announce(id, date)
    :withdraw(id) => book.withdraw(id)
    :set_rules(rules) => book.rules = rules
  }

  book
}

// Returns the position of the slip that this change takes out of the history.
pub fn Change.target_slip(self) -> Size? {
  if self is :correct(index, _) | :remove(index) { index } else { none }
}

pub fn Change.new_slip(self) -> Slip? {
  if self is :record(slip) | :correct(_, slip) { slip } else { none }
}

fn Book.enroll(edit self, take pupil: Pupil) {
  if @find_pupil(pupil.profile.name) is not none { fail Refusal.name_taken }
  @pupils.push(pupil)
}

fn Book.amend(edit self, id: PupilId, take profile: Profile) {
  if @find_pupil(profile.name) is some(holder) and holder != id { fail Refusal.name_taken }
  @pupils[id].profile = profile
}

fn Book.record(edit self, slip: Slip) {
  if max(slip.black, slip.white) >= @pupils.size { fail Refusal.unknown_pupil }
  @history.add(slip) catch clash { fail Refusal.clash(clash.recorded) }
}

fn Book.announce(edit self, id: PupilId, date: time.Date) {
  earned = @standings().progress[id].rank
  if earned <= @pupils[id].rank() { fail Refusal.not_earned }
  @pupils[id].announce_next(earned, date)
}

fn Book.withdraw(edit self, id: PupilId) {
  if @pupils[id].announcements.is_empty() { fail Refusal.not_announced }
  @pupils[id].withdraw_latest()
}
