// A teacher's decision that, from a given minute, a pupil has a rank or a pair has a handicap.
import ./rank { Rank }
import ./score { max_stones }
import ./seoul_time { SeoulTime }
import ./slip { PupilId }

pub data Regrade { pupil: PupilId, rank: Rank }

// A step of the ladder, as the pupil who takes it sees it.
pub type TakenStep = Int where 0 <= it <= max_stones

pub data SetHandicap { taker: PupilId, giver: PupilId, step: TakenStep } where taker != giver

pub type Terms = regrade(Regrade) | handicap(SetHandicap)

pub data Decision { from: SeoulTime, terms: Terms, reason: Text = "" }

// Returns the ids of the pupils that it's about, lower first. A regrade has one pupil's twice.
fn Decision.subject(self) -> (PupilId, PupilId) {
  match @terms {
    :regrade(regrade) => (regrade.pupil, regrade.pupil)
    :handicap(set) => (min(set.taker, set.giver), max(set.taker, set.giver))
  }
}

pub fn Decision.highest_id(self) -> PupilId { @subject().1 }

// Returns none unless this is a regrade of that pupil.
pub fn Decision.rank_for(self, pupil: PupilId) -> Rank? {
  if @terms is :regrade(regrade) and regrade.pupil == pupil { regrade.rank } else { none }
}

// A rank or a handicap can't be set twice in one minute. If it could, only the order of entry would
// say which decision stands.
pub fn Decision.clashes_with(self, other: Decision) -> Bool {
  spec sets_the_same = match (@terms, other.terms) {
    (:regrade(one), :regrade(another)) => one.pupil == another.pupil
    (:handicap(one), :handicap(another)) => (one.taker == another.taker
        and one.giver == another.giver)
      or (one.taker == another.giver and one.giver == another.taker)
    else => false
  }

  claim result == (@from.minutes == other.from.minutes and sets_the_same)

  @from == other.from and @subject() == other.subject()
}

// Within a minute, regrades come first. After that the pupils' ids settle the tie.
pub fn Decision.is_before(self, other: Decision) -> Bool {
  (@from.minutes, @terms is :handicap(_), @subject())
    < (other.from.minutes, other.terms is :handicap(_), other.subject())
}
