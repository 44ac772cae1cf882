// All that teachers have entered, and the changes that they can make to it. Standings aren't kept
// here. They're replayed from it.
import json { Json }
import time
import unicode
import ./decision { Decision }
import ./decisions { Decisions }
import ./history { History }
import ./ladder { Rules }
import ./ladder_spec { Record }
import ./pupil { Announcement, Profile, Pupil }
import ./rank { Rank, rank_text }
import ./slip { PupilId, Slip }
import ./standings { Standings }
import ./timeline { timeline_of }

pub type Book {
  pub readonly rules: Rules,
  pub readonly pupils: List<Pupil>,
  pub readonly history: History,
  pub readonly decisions: Decisions = Decisions.new(),
}
  claim every slip in @history.slips { slip.black < @pupils.size and slip.white < @pupils.size }
  claim every decision in @decisions.entries { decision.highest_id() < @pupils.size }
  // A slip's form knows pupils only by name.
  claim all_differ(@pupils.map(pupil => unicode.name_key(pupil.profile.name)))

pub Book is Json { is_saved = true }

spec fn all_differ(keys: [Text]) -> Bool {
  every j in 0..keys.size {
    every i in 0..j { keys[i] != keys[j] }
  }
}

// A slip is named by its position in the history, and a decision by its position among the
// decisions.
pub type Change =
  | enroll(Profile)
  | amend(PupilId, Profile)
  | record(Slip)
  | correct(Size, Slip)
  | remove(Size)
  | announce(PupilId, time.Date)
  | withdraw(PupilId)
  | set_rules(Rules)
  | decide(Decision)
  | correct_decision(Size, Decision)
  | remove_decision(Size)

pub type Refusal =
  | name_taken
  | unknown_pupil
  | clash(Slip)
  | already_decided(Decision)
  | not_earned
  | not_announced

pub fn Book.new() -> Book { Book { rules: Rules {}, pupils: [], history: History.new() } }

pub fn Book.name(self, pupil: PupilId) -> Str { @pupils[pupil].profile.name }

// The rank that a pupil's games take them up from.
pub data BaseRank { rank: Rank, is_from_regrade: Bool }

// Returns the rank of the pupil's latest regrade, or their starting rank if they have none.
pub fn Book.base_rank(self, pupil: PupilId) -> BaseRank {
  match @decisions.latest_regrade(pupil)?.rank_for(pupil) {
    some(rank) => BaseRank { rank, is_from_regrade: true }
    none => BaseRank { rank: @pupils[pupil].profile.starting_rank, is_from_regrade: false }
  }
}

pub fn Book.held_rank(self, pupil: PupilId) -> Rank {
  // No regrade takes away a rank that was announced.
  claim every announcement in @pupils[pupil].announcements { result >= announcement.rank }

  // Unless a higher one was announced, the pupil holds their latest regrade's rank, or their
  // starting rank if there's none.
  spec announced = @pupils[pupil].announcements.last()?.rank else 0
  claim match @decisions.latest_regrade(pupil) {
    some(latest) => latest.terms is :regrade(regrade)
      and regrade.pupil == pupil
      and result == max(announced, regrade.rank)
    none => result == max(announced, @pupils[pupil].profile.starting_rank)
  }

  @pupils[pupil].rank(@base_rank(pupil).rank)
}

pub fn Book.name_and_rank(self, pupil: PupilId) -> Text {
  "{@name(pupil)}, {rank_text(@held_rank(pupil))}"
}

pub fn Book.game_text(self, slip: Slip) -> Text {
  "{slip.played} {@name(slip.black)} (B) v {@name(slip.white)} (W)"
}

pub fn Book.find_pupil(self, name: Str) -> PupilId? {
  claim match result {
    some(id) =>
      id < @pupils.size and unicode.name_key(@pupils[id].profile.name) == unicode.name_key(name)
    none => every pupil in @pupils {
      unicode.name_key(pupil.profile.name) != unicode.name_key(name)
    }
  }

  key = unicode.name_key(name)
  @pupils.find_where(pupil => unicode.name_key(pupil.profile.name) == key)
}

pub fn Book.standings(self) -> Standings {
  // Every slip and decision is replayed from the starting ranks, whatever was announced and whoever
  // has left.
  spec starting_ranks = @pupils.map(pupil => pupil.profile.starting_rank)
  spec events = timeline_of(@history, @decisions)
  claim result.follow(Record { starting_ranks, events, rules: @rules }, events.size)

  Standings.replay(@pupils.map(pupil => pupil.profile.starting_rank), @history, @decisions, @rules)
}

// Returns the book as it would be after a change.
pub fn Book.after(self, change: Change) -> Book fails Refusal {
  // An announcement stays, unless the change is to withdraw one from that very pupil.
  claim if succeeds {
    result.pupils.size >= @pupils.size and every id in 0..@pupils.size {
      change == :withdraw(id) or every announcement in @pupils[id].announcements {
        result.pupils[id].announcements.has(announcement)
      }
    }
  }

  // Announcing adds just the next rank, and withdrawing takes back just the latest. Nothing else
  // touches a pupil's announcements.
  claim if succeeds {
    every id, pupil in @pupils {
      (was, now) = (pupil.announcements, result.pupils[id].announcements)
      match change {
        :announce(target, date) if target == id =>
          now == was + [Announcement { rank: @held_rank(id) + 1, date }]
        :withdraw(target) if target == id => now == was[..was.size - 1]
        else => now == was
      }
    }
  }

  // A name, a starting rank or attendance changes only when that pupil is amended.
  claim if succeeds {
    every id, pupil in @pupils {
      result.pupils[id].profile
        == if change is :amend(target, profile) and target == id { profile } else { pupil.profile }
    }
  }

  // Only enrolling adds a pupil, who has no announcements.
  claim if succeeds {
    added = result.pupils[@pupils.size..]
    if change is :enroll(profile) {
      added is [pupil] and pupil.profile == profile and pupil.announcements.is_empty()
    } else {
      added.is_empty()
    }
  }

  // The ladder's numbers change only when they're set.
  claim if succeeds {
    result.rules == if change is :set_rules(rules) { rules } else { @rules }
  }

  // A slip stays exactly as it was entered, unless the change is to correct or remove that slip.
  claim if succeeds {
    every index in 0..@history.slips.size {
      change.target_slip() == some(index) or result.history.slips.has(@history.slips[index])
    }
  }

  // The slip that's entered is kept as it is, and no other appears.
  claim if succeeds and change.new_slip() is some(slip) { result.history.slips.has(slip) }
  claim if succeeds {
    every slip in result.history.slips {
      @history.slips.has(slip) or change.new_slip() == some(slip)
    }
  }

  // A corrected or removed slip is gone, unless it was corrected to itself.
  claim if succeeds and change.target_slip() is some(index) {
    target = @history.slips[index]
    change.new_slip() == some(target) or not result.history.slips.has(target)
  }

  // A slip is never refused for being late.
  claim if change is :record(slip) and max(slip.black, slip.white) < @pupils.size {
    fails == @history.slips.any(recorded => recorded.clashes_with(slip))
  }

  // Nor is a correction, which can clash only with the other slips.
  claim if change is :correct(index, slip) and max(slip.black, slip.white) < @pupils.size {
    fails == any at, recorded in @history.slips { at != index and recorded.clashes_with(slip) }
  }

  // Either way, the refusal says that it's a clash.
  claim if fails
      and change.new_slip() is some(slip)
      and max(slip.black, slip.white) < @pupils.size {
    fails :clash(_)
  }

  // A decision stays too, unless the change is to correct or remove it, and then it's gone.
  claim if succeeds {
    every index, decision in @decisions.entries {
      result.decisions.entries.has(decision)
        == (change.target_decision() != some(index) or change.new_decision() == some(decision))
    }
  }

  // The decision that's entered is kept as it is, and no other appears.
  claim if succeeds and change.new_decision() is some(decision) {
    result.decisions.entries.has(decision)
  }

  claim if succeeds {
    every decision in result.decisions.entries {
      @decisions.entries.has(decision) or change.new_decision() == some(decision)
    }
  }

  // A decision is refused only if another sets the same rank or handicap in that minute.
  claim if change.new_decision() is some(decision) and decision.highest_id() < @pupils.size {
    fails == any at, recorded in @decisions.entries {
      change.target_decision() != some(at) and recorded.clashes_with(decision)
    }
  }

  // A promotion can be announced just when the games have earned it, and withdrawn once it has
  // been.
  claim if change is :announce(id, _) {
    succeeds == (@standings().progress[id].rank > @held_rank(id))
  }

  claim if change is :withdraw(id) { fails == @pupils[id].announcements.is_empty() }

  // Deleting a slip or a decision, or setting the numbers, is never refused, even if a promotion
  // rests on it.
  claim if change is :remove(_) | :remove_decision(_) | :set_rules(_) { succeeds }

  // A pupil's details are refused only if the name is another pupil's.
  claim if change is :enroll(profile) { fails == (@find_pupil(profile.name) is not none) }
  claim if change is :amend(id, profile) {
    fails == (@find_pupil(profile.name) is some(holder) and holder != id)
  }

  var book = copy self
  match change {
    :enroll(profile) => book.enroll(Pupil.new(profile))
    :amend(id, profile) => book.amend(id, profile)
    :record(slip) => book.record(slip)
    :correct(index, slip) => {
      book.history.remove(index)
      book.record(slip)
    }
    :remove(index) => book.history.remove(index)
    :announce(id, date) => book.announce(id, date)
    :withdraw(id) => book.withdraw(id)
    :set_rules(rules) => book.rules = rules
    :decide(decision) => book.decide(decision)
    :correct_decision(index, decision) => {
      book.decisions.remove(index)
      book.decide(decision)
    }
    :remove_decision(index) => book.decisions.remove(index)
  }

  book
}

// Returns the position of the slip that this change takes out of the history.
pub fn Change.target_slip(self) -> Size? {
  if self is :correct(index, _) | :remove(index) { index } else { none }
}

pub fn Change.new_slip(self) -> Slip? {
  if self is :record(slip) | :correct(_, slip) { slip } else { none }
}

pub fn Change.target_decision(self) -> Size? {
  if self is :correct_decision(index, _) | :remove_decision(index) { index } else { none }
}

pub fn Change.new_decision(self) -> Decision? {
  if self is :decide(decision) | :correct_decision(_, decision) { decision } else { none }
}

fn Book.enroll(edit self, take pupil: Pupil) {
  if @find_pupil(pupil.profile.name) is not none { fail Refusal.name_taken }
  @pupils.push(pupil)
}

fn Book.amend(edit self, id: PupilId, take profile: Profile) {
  if @find_pupil(profile.name) is some(holder) and holder != id { fail Refusal.name_taken }
  @pupils[id].profile = profile
}

fn Book.record(edit self, slip: Slip) {
  if max(slip.black, slip.white) >= @pupils.size { fail Refusal.unknown_pupil }
  @history.add(slip) catch clash { fail Refusal.clash(clash.recorded) }
}

fn Book.decide(edit self, decision: Decision) {
  if decision.highest_id() >= @pupils.size { fail Refusal.unknown_pupil }
  @decisions.add(decision) catch clash { fail Refusal.already_decided(clash.recorded) }
}

fn Book.announce(edit self, id: PupilId, date: time.Date) {
  earned = @standings().progress[id].rank
  if earned <= @held_rank(id) { fail Refusal.not_earned }
  base = @base_rank(id).rank
  @pupils[id].announce_next(base, earned, date)
}

fn Book.withdraw(edit self, id: PupilId) {
  if @pupils[id].announcements.is_empty() { fail Refusal.not_announced }
  @pupils[id].withdraw_latest()
}
