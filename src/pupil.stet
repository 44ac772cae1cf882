// A pupil, and the promotions that have been announced for them.
import json { Json }
import time
import ./rank { Rank }

pub type Name = Text where not it.is_empty() and not it.chars.any(char => char.is_unsafe_to_print())

// What a teacher can correct about a pupil.
pub data Profile { name: Name, starting_rank: Rank, is_attending: Bool = true }

pub data Announcement { rank: Rank, date: time.Date }

pub type Pupil { pub profile: Profile, pub readonly announcements: List<Announcement> = [] }
  // Nobody is given the same promotion twice.
  // allow(slow-guard): there are only 39 ranks, so a longer list fails the test early.
  claim every j in 0..@announcements.size {
    every i in 0..j { @announcements[i].rank < @announcements[j].rank }
  }

pub Pupil is Json

pub fn Pupil.new(take profile: Profile) -> Pupil { Pupil { profile } }

// The rank that the academy has given the pupil, where `base` is the one from `Book.base_rank`.
// Their games may have earned more, or less.
pub fn Pupil.rank(self, base: Rank) -> Rank {
  claim every announcement in @announcements { result >= announcement.rank }
  claim result >= base
  claim result == base or any announcement in @announcements { result == announcement.rank }

  latest = @announcements.last() else return base
  max(latest.rank, base)
}

pub fn Pupil.announce_next(edit self, base: Rank, earned: Rank, date: time.Date) {
  require @rank(base) < earned

  @announcements.push(Announcement { rank: @rank(base) + 1, date })
}

pub fn Pupil.withdraw_latest(edit self) {
  require not @announcements.is_empty()

  _ = @announcements.pop()
}
