// All of the decisions, in the order that they take effect. Like the history of slips, it has no
// trace of the order in which they were entered.
import ./decision { Decision }
import ./seoul_time { SeoulTime }
import ./slip { PupilId }

pub type Decisions { pub readonly entries: List<Decision> }
  claim every j in 0..@entries.size {
    every i in 0..j { @entries[i].is_before(@entries[j]) }
  }

pub data AlreadyDecided { recorded: Decision }

pub fn Decisions.new() -> Decisions { Decisions { entries: [] } }

pub fn Decisions.add(edit self, decision: Decision) {
  claim fails == (old @entries).any(recorded => recorded.clashes_with(decision))
  claim if fails { @entries == old @entries }
  claim if succeeds { is_permutation(@entries, old @entries + [decision]) }
  claim if succeeds and (old @entries).all(recorded => recorded.is_before(decision)) {
    @entries == old @entries + [decision]
  }

  index = @entries.partition_point(recorded => recorded.is_before(decision))
  if @entries.get(index) is some(recorded) and recorded.clashes_with(decision) {
    fail AlreadyDecided { recorded }
  }

  @entries.insert(index, decision)
}

pub fn Decisions.remove(edit self, index: Size) {
  require index < @entries.size

  claim @entries == (old @entries)[..index] + (old @entries)[index + 1..]

  _ = @entries.remove(index)
}

pub fn Decisions.latest_regrade(self, pupil: PupilId) -> read Decision? {
  claim if result is some(latest) { @entries.has(latest) and latest.rank_for(pupil) is not none }
  claim every decision in @entries {
    if decision.terms is :regrade(regrade) and regrade.pupil == pupil {
      result is some(latest) and (latest == decision or latest.from.minutes > decision.from.minutes)
    }
  }

  @entries.last_where(decision => decision.rank_for(pupil) is not none)
}

// Says whether the pupil is regraded between games at these two times, which can be in either
// order.
pub fn Decisions.has_regrade_between(
  self,
  pupil: PupilId,
  one: SeoulTime,
  other: SeoulTime,
) -> Bool {
  (first, last) = (min(one.minutes, other.minutes), max(one.minutes, other.minutes))
  start = @entries.partition_point(decision => decision.from.minutes <= first)
  end = @entries.partition_point(decision => decision.from.minutes <= last)
  @entries[start..end].any(decision => decision.rank_for(pupil) is not none)
}

// Decisions are checked one by one as they're read, since testing the claim on Decisions would
// compare every one with every other.
pub Decisions is StandIn {
  rejection = "must not set a rank or a handicap twice in one minute"

  fn stand_in(self) -> List<Decision> { @entries }

  fn from_stand_in(take entries: List<Decision>) -> Decisions? {
    claim every saved: Decisions {
      if saved.entries == old entries { result == some(saved) }
    }

    var decisions = Decisions.new()
    for decision in entries {
      invariant every saved: Decisions {
        if saved.entries == entries { decisions.entries.is_prefix_of(entries) }
      }

      decisions.add(decision) catch AlreadyDecided(_) { return none }
    }

    decisions
  }
}

// However two sets of decisions were entered and corrected, if they have the same ones, they're the
// same.
pub proof fn decision_order_is_forgotten(one: Decisions, other: Decisions) {
  require every decision in one.entries { other.entries.has(decision) }
  require every decision in other.entries { one.entries.has(decision) }

  claim identical(one, other)
}
