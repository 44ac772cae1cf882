// The page of pupils, and the form for one.
import extra/term_ui as ui
import ./academy { Academy }
import ./app { App }
import ./line { Line }
import ./pupil_form { PupilForm }
import ./rank { rank_text }
import ./seoul_time { SeoulTime }
import ./slip { PupilId }
import ./widgets

const columns = [
  ui.TableColumn { title: "Pupil" },
  ui.TableColumn { title: "Rank", width: :fixed(5) },
  ui.TableColumn { title: "Qualifying wins", width: :fixed(20) },
  ui.TableColumn { title: "Promotion", width: :fixed(28) },
]

pub fn page(edit app: App, now: SeoulTime) {
  roster = app.academy.value.roster()
  if widgets.is_pressed(:add, "new") { app.form = :pupil(PupilForm {}) }
  if roster.is_empty() {
    return ui.text("Nobody is enrolled yet. Press n to add a pupil.")
  }

  app.pupil_row = ui.table_list("pupils", columns, roster.size, app.pupil_row, (row, column) => {
    content = cell(app.academy.value, roster[row], column)
    ui.text(content.text, style: widgets.tone_style(content.tone))
  })

  pupil = roster[app.pupil_row]
  promotions(app.academy.value, pupil)
  if ui.is_pressed(:enter, help: "edit") {
    app.form = :pupil(PupilForm.to_amend(app.academy.book, pupil))
  }

  if widgets.is_pressed(:announce, "announce") { app.propose(:announce(pupil, now.date())) }
  if widgets.is_pressed(:withdraw, "withdraw") { app.propose(:withdraw(pupil)) }
}

// The latest promotions come first, since a long line is cut off.
fn promotions(academy: Academy, id: PupilId) {
  pupil = academy.book.pupils[id]
  earned = academy.standings.progress[id].promotions.reversed()
  announced = pupil.announcements.reversed()
  ui.separator()
  ui.label("Started at {rank_text(pupil.profile.starting_rank)}")
  if academy.book.decisions.latest_regrade(id) is some(latest)
      and latest.rank_for(id) is some(rank) {
    dated_ranks("Regraded", ["{rank_text(rank)} on {latest.from}"])
  }

  dated_ranks("Earned", earned.map(step => "{rank_text(step.rank)} on {step.earned.date()}"))
  dated_ranks("Announced", announced.map(step => "{rank_text(step.rank)} on {step.date}"))
}

fn dated_ranks(title: Str, ranks: [Text]) {
  list: Text = if ranks.is_empty() { "nothing yet" } else { ranks.join(", ") }
  ui.label("{title.pad_end(10)} {list}")
}

fn cell(academy: Academy, pupil: PupilId, column: Size) -> Line {
  match column {
    0 => Line { text: academy.book.name(pupil) }
    1 => Line { text: rank_text(academy.book.held_rank(pupil)) }
    2 if not academy.book.pupils[pupil].profile.is_attending => Line { text: "has left" }
    2 => Line { text: academy.progress_text(pupil) }
    else => status(academy, pupil)
  }
}

fn status(academy: Academy, pupil: PupilId) -> Line {
  match academy.rank_status(pupil) {
    :settled => Line { text: "" }
    :promotion_due(rank) => Line { text: "{rank_text(rank)} is ready to announce", tone: :good }
    :unsupported(short) => Line {
      text: "stands, {short.with_noun("win", "wins")} short",
      tone: :warning,
    }
  }
}

// Returns true when the form is submitted.
pub fn show_form(edit typed: PupilForm) -> Bool {
  widgets.text_field(:pupil_name, edit typed.name)
  widgets.text_field(:starting_rank, edit typed.starting_rank, "before any slip, as in 18k or 1d")
  chosen = if typed.is_attending { 0 } else { 1 }
  typed.is_attending = widgets.choice_field(:attendance, ["Attending", "Has left"], chosen) == 0
  widgets.navigate([:pupil_name, :starting_rank, :attendance])
}
