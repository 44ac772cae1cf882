// The page of decisions, and the forms for a regrade and a set handicap.
import extra/term_ui as ui
import ./app { App }
import ./book { Book }
import ./decision_form { DecisionForm, TypedHandicap, TypedRegrade }
import ./form { Field }
import ./seoul_time { SeoulTime }
import ./widgets { player_field, text_field }

const columns = [
  ui.TableColumn { title: "From", width: :fixed(16) },
  ui.TableColumn { title: "Decision" },
]

// A longer reason scrolls, so that it can't crowd out the table.
const reason_rows = 8

pub fn page(edit app: App, now: SeoulTime) {
  if app.academy.book.pupils.is_empty() {
    return ui.text("Nobody is enrolled yet. Press 2 to add pupils.")
  }

  if widgets.is_pressed(:regrade, "regrade") {
    app.form = :decision(DecisionForm(now, :regrade(TypedRegrade {})))
  }

  if widgets.is_pressed(:set_handicap, "set handicap") {
    app.form = :decision(DecisionForm(now, :handicap(TypedHandicap {})))
  }

  count = app.academy.book.decisions.entries.size
  if count == 0 {
    ui.text("There are no decisions yet.")
    return ui.text("Press r to regrade a pupil, or h to set a pair's handicap.")
  }

  // The latest decision is at the top.
  app.decision_row = ui.table_list("decisions", columns, count, app.decision_row, (row, column) => {
    decision = app.academy.book.decisions.entries[count - 1 - row]
    ui.text(
      if column == 0 { "{decision.from}" } else { app.academy.value.terms_text(decision.terms) }
    )
  })

  index = count - 1 - app.decision_row
  reason = app.academy.book.decisions.entries[index].reason
  ui.separator()
  ui.scroll("reason {index}", height: :at_most(reason_rows), () => {
    ui.text(if reason.is_empty() { "No reason was given." } else { "Reason: {reason}" })
  })

  if ui.is_pressed(:enter, help: "correct") {
    app.form = :decision(DecisionForm.to_correct(app.academy.book, index))
  }

  if widgets.is_pressed(:delete, "delete") { app.propose(:remove_decision(index)) }
}

pub fn form_title(typed: DecisionForm) -> Str {
  match (typed.correcting, typed.terms) {
    (none, :regrade(_)) => "Regrade a pupil"
    (none, :handicap(_)) => "Set a handicap"
    (some(_), :regrade(_)) => "Correct a regrade"
    (some(_), :handicap(_)) => "Correct a set handicap"
  }
}

const regrade_help = """
  From that minute, the pupil has this rank and no qualifying wins.
  Each of their handicaps goes to what the ranks call for, with no streak.
  It needs no announcement. A higher announced rank stands until withdrawn.
  """

const handicap_help = """
  From that minute, the pair has this handicap and no streak.
  Streaks and decisions can move it again, but promotions don't.
  """

// Returns true when the form is submitted.
pub fn show_form(edit typed: DecisionForm, book: Book) -> Bool {
  text_field(:from_date, edit typed.date, "today or earlier")
  text_field(:from_clock, edit typed.clock, "games in that minute come after it")
  var fields: List<Field> = [:from_date, :from_clock]
  match edit typed.terms {
    :regrade(regrade) => {
      player_field(:regraded, edit regrade.pupil, book)
      text_field(:new_rank, edit regrade.rank, "30k to 9d: higher, lower or the same")
      fields += [:regraded, :new_rank]
    }
    :handicap(set) => {
      player_field(:taker, edit set.taker, book)
      player_field(:giver, edit set.giver, book)
      text_field(:step, edit set.step, "0 even, 1 Black, or 2 to 9 stones")
      fields += [:taker, :giver, :step]
    }
  }

  widgets.wide_field(:reason, edit typed.reason, "optional")
  fields.push(:reason)

  ui.separator()
  ui.text(if typed.terms is :regrade(_) { regrade_help } else { handicap_help })
  widgets.navigate(fields)
}
