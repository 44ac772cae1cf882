// A regrade or a set handicap as the teacher types it, and the checks that it has to pass.
import unicode
import ./book { Book, Change }
import ./decision { Decision, Regrade, SetHandicap, Terms }
import ./form {
  Problem, names, read_number, read_player, read_rank, read_time, spells, spells_time,
}
import ./rank { parse_rank, rank_reads_back, rank_text }
import ./score { max_stones }
import ./seoul_time { SeoulTime }

pub data TypedRegrade { pupil: Text = "", rank: Text = "" }
pub data TypedHandicap { taker: Text = "", giver: Text = "", step: Text = "" }
pub type TypedTerms = regrade(TypedRegrade) | handicap(TypedHandicap)

pub data DecisionForm {
  // The position of the decision that this one replaces.
  correcting: Size? = none,
  date: Text,
  clock: Text,
  terms: TypedTerms,
  reason: Text = "",
}

pub fn DecisionForm.new(from: SeoulTime, take terms: TypedTerms) -> DecisionForm {
  DecisionForm { date: "{from.date()}", clock: from.clock_text(), terms }
}

pub fn DecisionForm.to_correct(book: Book, index: Size) -> DecisionForm {
  // The form opens with what was recorded, so correcting one field doesn't alter another.
  spec recorded = book.decisions.entries[index]
  claim result.correcting == some(index) and result.reason == recorded.reason
  claim spells_time(result.date, result.clock, recorded.from)
  claim result.terms.describes(recorded.terms, book)

  decision = book.decisions.entries[index]
  if decision.terms is :regrade(regrade) {
    proof rank_reads_back(regrade.rank)
  }

  terms: TypedTerms = match decision.terms {
    :regrade(regrade) =>
      :regrade(TypedRegrade { pupil: book.name(regrade.pupil), rank: rank_text(regrade.rank) })
    :handicap(set) => :handicap(TypedHandicap {
      taker: book.name(set.taker),
      giver: book.name(set.giver),
      step: "{set.step}",
    })
  }

  DecisionForm { ..DecisionForm(decision.from, terms), correcting: index, reason: decision.reason }
}

pub fn DecisionForm.to_change(self, book: Book, now: SeoulTime) -> Change {
  // The change has the decision that was typed, and replaces only the one that's being corrected.
  claim if succeeds {
    result.new_decision() is some(decision)
      and @describes(decision, book, now)
      and decision.reason == unicode.trim(@reason)
  }

  claim if succeeds { result.target_decision() == @correcting }

  // A form that's filled in properly is never refused.
  claim every decision: Decision {
    if @describes(decision, book, now) { succeeds }
  }

  decision = Decision {
    from: read_time(:from_date, @date, :from_clock, @clock, now),
    terms: @terms.to_terms(book),
    reason: unicode.trim(@reason),
  }

  if @correcting is some(index) { :correct_decision(index, decision) } else { :decide(decision) }
}

spec fn DecisionForm.describes(self, decision: Decision, book: Book, now: SeoulTime) -> Bool {
  spells_time(@date, @clock, decision.from)
    and decision.from.minutes <= now.minutes
    and @terms.describes(decision.terms, book)
}

spec fn TypedTerms.describes(self, terms: Terms, book: Book) -> Bool {
  match (self, terms) {
    (:regrade(typed), :regrade(regrade)) => names(typed.pupil, book, regrade.pupil)
      and parse_rank(typed.rank.trim()) == some(regrade.rank)
    (:handicap(typed), :handicap(set)) => names(typed.taker, book, set.taker)
      and names(typed.giver, book, set.giver)
      and spells(typed.step, set.step)
    else => false
  }
}

fn TypedTerms.to_terms(self, book: Book) -> Terms {
  match self {
    :regrade(typed) => {
      pupil = read_player(:regraded, typed.pupil, book)
      :regrade(Regrade { pupil, rank: read_rank(:new_rank, typed.rank) })
    }
    :handicap(typed) => {
      taker = read_player(:taker, typed.taker, book)
      giver = read_player(:giver, typed.giver, book)
      if taker == giver {
        fail Problem { field: :giver, message: "A handicap needs two different pupils." }
      }

      :handicap(SetHandicap { taker, giver, step: read_number(:step, typed.step, 0, max_stones) })
    }
  }
}
