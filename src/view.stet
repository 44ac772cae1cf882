// Chooses the screen: a preview if there is one, or else an open form, or else a page.
import extra/term_ui as ui
import ./app { App, Page }
import ./decisions_view
import ./handicaps_view
import ./ladder_view
import ./pupils_view
import ./seoul_time { SeoulTime }
import ./slips_view
import ./widgets

// How often a new preview looks for a quiet moment. It's shorter than a held key takes to repeat.
pub const time_between_looks = 10ms

// `quiet_at` is what `Quiet.latest` gives.
pub fn show(edit app: App, now: SeoulTime, quiet_at: MonotonicTime?) {
  // A notice lasts until the next key.
  ui.intercept_keys(_ => {
    app.notice = none
    false
  })

  header(app)
  ui.panel(title(app), height: :fill, padding: (1, 0), () => {
    if app.proposal is not none { return preview(edit app, quiet_at) }
    if app.form is not none { return form(edit app, now) }
    page(edit app, now)
  })

  if app.notice is some(notice) { widgets.line(notice) }
  ui.row(gap: 2, () => {
    // The library's help leaves out keys that an input would take.
    if app.form is not none and app.proposal is none { widgets.key_hint("enter", "next") }
    ui.key_help()
  })
}

fn header(app: App) {
  ui.row(gap: 3, padding: (1, 0), () => {
    ui.label("Go academy")
    for tab in Page.all {
      style = if tab == app.page { widgets.accent } else { widgets.muted }
      ui.label("{tab.key} {tab.title}", style: style)
    }
  })
}

fn title(app: App) -> Text {
  if app.proposal is not none { return "Preview: nothing is saved yet" }
  match app.form {
    some(:slip(typed)) => if typed.correcting is none { "New slip" } else { "Correct a slip" }
    some(:pupil(_)) => "Pupil"
    some(:rules(_)) => "The ladder's numbers"
    some(:decision(typed)) => decisions_view.form_title(typed)
    none => app.page.title
  }
}

fn page(edit app: App, now: SeoulTime) {
  match app.page {
    :slips => slips_view.page(edit app, now)
    :pupils => pupils_view.page(edit app, now)
    :handicaps => handicaps_view.page(edit app)
    :ladder => ladder_view.page(edit app)
    :decisions => decisions_view.page(edit app, now)
  }

  for tab in Page.all {
    if ui.is_pressed(:char(tab.key)) { app.page = tab }
  }

  if widgets.is_pressed(:quit, "quit") { ui.quit() }
}

fn form(edit app: App, now: SeoulTime) {
  lookup = app.look_up_due(now)
  edit open = app.form else return
  is_submitted = match edit open {
    :slip(typed) => slips_view.show_form(edit typed, app.academy.book, lookup)
    :pupil(typed) => pupils_view.show_form(edit typed)
    :rules(typed) => ladder_view.show_form(edit typed)
    :decision(typed) => decisions_view.show_form(edit typed, app.academy.book)
  }

  if is_submitted and app.submit(now) is some(field) { ui.focus(field.name) }
  if ui.is_pressed(:escape, help: "discard") { app.form = none }
}

fn preview(edit app: App, quiet_at: MonotonicTime?) {
  lines = app.proposal?.preview.lines else return
  ui.scroll_list("preview", lines.value.size, row => widgets.line(lines.value[row]))

  if not app.can_confirm()
      and ui.every("preview", time_between_looks)
      and quiet_at is some(moment) {
    app.watch_preview(moment)
  }

  // This isn't Enter, since one press too many at the end of a form would then skip the preview.
  if app.can_confirm() and widgets.is_pressed(:save, "save") { app.confirm() }
  if ui.is_pressed(:escape, help: "go back") { app.close_preview() }
}
