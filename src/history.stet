// All of the slips, in the order that the games were played. It has no trace of the order in which
// they were entered, so nothing that's worked out from it can depend on that.
import ./slip { Slip }

pub type History { pub readonly slips: List<Slip> }
  claim every j in 0..@slips.size {
    every i in 0..j {
      @slips[i].is_before(@slips[j]) and not @slips[i].clashes_with(@slips[j])
    }
  }

pub data Clash { recorded: Slip }

pub fn History.new() -> History { History { slips: [] } }

pub fn History.add(edit self, slip: Slip) {
  claim fails == (old @slips).any(recorded => recorded.clashes_with(slip))
  claim if fails { @slips == old @slips }
  claim if succeeds { is_permutation(@slips, old @slips + [slip]) }
  claim if succeeds and (old @slips).all(recorded => recorded.is_before(slip)) {
    @slips == old @slips + [slip]
  }

  start = @slips.partition_point(recorded => recorded.played.minutes < slip.played.minutes)
  end = @slips.partition_point(recorded => recorded.played.minutes <= slip.played.minutes)
  if @slips[start..end].first_where(recorded => recorded.clashes_with(slip)) is some(recorded) {
    fail Clash { recorded }
  }

  @slips.insert(@slips.partition_point(recorded => recorded.is_before(slip)), slip)
}

pub fn History.remove(edit self, index: Size) {
  require index < @slips.size

  claim @slips == (old @slips)[..index] + (old @slips)[index + 1..]

  @slips.remove(index)
}

pub fn History.find(self, slip: Slip) -> Size? {
  index = @slips.partition_point(recorded => recorded.is_before(slip))
  if @slips.get(index) == some(slip) { index } else { none }
}

// A history is saved as its slips. They're checked one by one as they're read, since testing the
// claim on History would compare every slip with every other.
pub History is StandIn {
  rejection = "must not have a pupil in two games at once"

  fn stand_in(self) -> List<Slip> { @slips }

  fn from_stand_in(take slips: List<Slip>) -> History? {
    claim every saved: History {
      if saved.slips == old slips { result == some(saved) }
    }

    var history = History.new()
    for slip in slips {
      invariant every saved: History {
        if saved.slips == slips { history.slips.is_prefix_of(slips) }
      }

      history.add(slip) catch Clash(_) { return none }
    }

    history
  }
}

// However two histories were entered and corrected, if they have the same slips, they're the same.
pub proof fn entry_order_is_forgotten(one: History, other: History) {
  require every slip in one.slips { other.slips.has(slip) }
  require every slip in other.slips { one.slips.has(slip) }

  claim identical(one, other)
}
