// The page that explains the ladder, and the form for its numbers.
import extra/term_ui as ui
import ./app { App }
import ./ladder { mismatch_ranks }
import ./rules_form { RulesForm }
import ./widgets

pub fn page(edit app: App) {
  rules = app.academy.book.rules
  streak = rules.streak_length.with_noun("win", "wins in a row")
  quota = rules.wins_to_promote.with_noun("qualifying win", "qualifying wins")
  ui.scroll("ladder", () => ui.column(gap: 1, () => {
    topic("Handicaps and streaks", [
      "The steps are even (komi 6.5), Black (komi 0.5), and then 2 to 9 stones.",
      "A pair starts with one step for each rank between them.",
      "A pair moves one step against the winner after {streak}.",
      "A win counts unless the winner had more help than the pair's handicap.",
      "A loss or a draw ends a streak.",
    ])

    topic("Promotions", [
      "A pupil earns the next rank with {quota}.",
      "A win qualifies unless the winner had more help than the pair's handicap",
      "and more than their ranks call for. Staying within either one is enough.",
      "A win never qualifies if the winner's earned rank is 9d, or is {mismatch_ranks} or more",
      "ranks above the loser's, whatever the head start.",
      "Once a promotion is announced, only a teacher can withdraw it.",
    ])

    topic("Decisions (page 5)", [
      "A teacher can regrade a pupil, or set a handicap, from a given minute.",
      "A regrade sets the rank, clears their wins and resets their handicaps.",
      "Either one ends the streaks of those pairs, and leaves earlier games alone.",
    ])
  }))

  if ui.is_pressed(:enter, help: "change the numbers") { app.form = :rules(RulesForm(rules)) }
}

fn topic(title: Str, sentences: [Text]) {
  ui.column(() => {
    ui.label(title, style: widgets.accent)
    for sentence in sentences { ui.text(sentence) }
  })
}

// Returns true when the form is submitted.
pub fn show_form(edit typed: RulesForm) -> Bool {
  widgets.text_field(:streak_length, edit typed.streak_length)
  widgets.text_field(:wins_to_promote, edit typed.wins_to_promote)
  ui.separator()
  ui.text("These apply to every game, including those that were already played.")
  widgets.navigate([:streak_length, :wins_to_promote])
}
