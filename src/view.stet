// Chooses the screen: a preview if there is one, or else an open form, or else a page.
import extra/term_ui as ui
import ./app { App }
import ./pupils_view
import ./widgets

pub fn show(edit app: App) {
  // A notice lasts until the next key.
  ui.intercept_keys(_ => {
    app.notice = none
    false
  })

  ui.label(" Go academy", style: widgets.accent)
  ui.panel(title(app), height: :fill, padding: (1, 0), () => {
    if app.preview is not none { return preview(edit app) }
    if app.form is not none { return form(edit app) }
    page(edit app)
  })

  if app.notice is some(notice) { widgets.line(notice) }
  ui.key_help()
}

fn title(app: App) -> Text {
  if app.preview is not none { return "Preview: nothing is saved yet" }
  match app.form {
    some(:pupil(_)) => "Pupil"
    none => "Pupils"
  }
}

fn page(edit app: App) {
  pupils_view.page(edit app)
  if widgets.is_pressed(:quit, "quit") { ui.quit() }
}

fn form(edit app: App) {
  edit open = app.form else return
  is_submitted = match edit open {
    :pupil(typed) => pupils_view.form(edit typed)
  }

  if is_submitted and app.submit() is some(field) { ui.focus(field.name) }
  if ui.is_pressed(:escape, help: "discard") { app.form = none }
}

fn preview(edit app: App) {
  lines = app.preview?.lines else return
  ui.scroll_list("preview", lines.value.size, row => widgets.line(lines.value[row]))

  // This isn't Enter, since one press too many at the end of a form would then skip the preview.
  if widgets.is_pressed(:save, "save") { app.confirm() }
  if ui.is_pressed(:escape, help: "go back") { app.close_preview() }
}
