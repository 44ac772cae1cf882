// The page that shows one pupil's handicap against each of the others.
import extra/term_ui as ui
import ./app { App }
import ./handicap_list
import ./widgets

const columns = [
  ui.TableColumn { title: "Opponent", width: :percent(22) },
  ui.TableColumn { title: "Next game" },
  ui.TableColumn { title: "", width: :fixed(8) },
  ui.TableColumn { title: "Streak", width: :percent(26) },
]

pub fn page(edit app: App) {
  roster = app.academy.value.roster()
  if roster.is_empty() {
    return ui.text("Nobody is enrolled yet. Press 2 to add pupils.")
  }

  if ui.is_pressed(:left, help: "previous pupil") {
    app.pupil_row = (app.pupil_row - 1).floor_mod(roster.size)
  }

  if ui.is_pressed(:right, help: "next pupil") { app.pupil_row = (app.pupil_row + 1) % roster.size }

  academy = app.academy.value
  pupil = roster[app.pupil_row]
  opponents = academy.attending().filter(opponent => opponent != pupil)
  ui.label(academy.book.name_and_rank(pupil), style: widgets.accent)
  ui.separator()
  app.opponent_row = ui.table_list(
    "pairs",
    columns,
    opponents.size,
    app.opponent_row,
    (row, column) => {
      ui.text(handicap_list.row(academy, pupil, opponents[row])[column])
    },
  )
}
