// The page of slips, and the form for one.
import extra/term_ui as ui
import ./academy { Academy }
import ./app { App }
import ./book { Book }
import ./form { Field }
import ./handicap { step_text }
import ./score { points_text }
import ./seating { Due, Lookup }
import ./seoul_time { SeoulTime }
import ./slip_form { EndingChoice, SlipForm, WinnerChoice }
import ./widgets { choice_field, player_field, text_field }

const columns = [
  ui.TableColumn { title: "Played", width: :fixed(16) },
  ui.TableColumn { title: "Black" },
  ui.TableColumn { title: "White" },
  ui.TableColumn { title: "Head start used", width: :fixed(23) },
  ui.TableColumn { title: "Result", width: :fixed(7) },
]

pub fn page(edit app: App, now: SeoulTime) {
  if app.academy.book.pupils.size < 2 {
    return ui.text("A game needs two pupils. Press 2 to enroll them.")
  }

  if widgets.is_pressed(:add, "new") { app.form = :slip(SlipForm { date: "{now.date()}" }) }
  count = app.academy.book.history.slips.size
  if count == 0 {
    return ui.text("There are no slips yet. Press n to enter one.")
  }

  // The latest game is at the top.
  app.slip_row = ui.table_list("slips", columns, count, app.slip_row, (row, column) => {
    ui.text(cell(app.academy.value, count - 1 - row, column))
  })

  index = count - 1 - app.slip_row
  ui.separator()
  mark = if app.academy.value.followed_ladder(index) { "" } else { "* " }
  ui.text("{mark}{app.academy.value.ruling_text(index)}")
  if ui.is_pressed(:enter, help: "correct") {
    app.form = :slip(SlipForm.to_correct(app.academy.book, index))
  }

  if widgets.is_pressed(:delete, "delete") { app.propose(:remove(index)) }
}

fn cell(academy: Academy, index: Size, column: Size) -> Text {
  slip = academy.book.history.slips[index]
  match column {
    0 => "{slip.played}"
    1 => academy.book.name(slip.black)
    2 => academy.book.name(slip.white)
    3 => slip.head_start.text() + if academy.followed_ladder(index) { "" } else { " *" }
    else => slip.notation()
  }
}

// Returns true when the form is submitted.
pub fn show_form(edit typed: SlipForm, book: Book, lookup: Lookup?) -> Bool {
  filled = typed.filled_in(lookup?.due)
  text_field(:date, edit typed.date, "of the game, even if the slip is late")
  text_field(:clock, edit typed.clock, clock_hint(lookup?.due))
  player_field(:black, edit typed.black, book)
  player_field(:white, edit typed.white, book)
  head_start_field(:stones, edit typed.stones, filled.stones, "actually placed: 0, or 2 to 9")
  head_start_field(:komi, edit typed.komi, filled.komi, "to White, or negative if to Black")
  if lookup is some(Lookup { seating, due: :handicap(step) }) {
    help = step_text(step, book.name(seating.black), book.name(seating.white))
    ui.text("Ladder: {help}", style: widgets.accent)
  }

  var fields: List<Field> = [:date, :clock, :black, :white, :stones, :komi, :ending]

  ui.separator()
  endings = EndingChoice.all.map(choice => choice.title)
  if choice_field(:ending, endings, Int(typed.ending)) is some(picked) {
    typed.ending = EndingChoice.all[picked]
  }

  if typed.ending is :counted {
    text_field(:black_territory, edit typed.black_territory, "before any captures are filled in")
    text_field(:black_captures, edit typed.black_captures, "white stones taken, with dead ones")
    text_field(:white_territory, edit typed.white_territory)
    text_field(:white_captures, edit typed.white_captures)
    fields += [:black_territory, :black_captures, :white_territory, :white_captures]
  }

  ui.separator()
  winners = WinnerChoice.all.map(choice => choice.title)
  if choice_field(:winner, winners, typed.winner.map(choice => Size(Int(choice)))) is some(picked) {
    typed.winner = WinnerChoice.all[picked]
  }

  fields.push(:winner)
  if typed.ending is :counted {
    text_field(:margin, edit typed.margin, "optional")
    fields.push(:margin)
  }

  // The sum appears once there's enough to add up. Mistakes are reported when the form is
  // submitted.
  ui.separator()
  ui.text(score_text(filled) catch _ { "" }, style: widgets.accent)
  widgets.navigate(fields)
}

fn clock_hint(due: Due?) -> Str {
  if due is some(:clash(_)) { "a player already has a game then" } else { "as in 16:30 or 1630" }
}

// A filled-in value is shown as the field's placeholder, so whatever is typed replaces it.
fn head_start_field(field: Field, edit typed: Text, filled: Str, hint: Str) {
  if filled == typed { return text_field(field, edit typed, hint) }
  text_field(field, edit typed, "as due: Enter accepts, typing replaces", filled)
}

fn score_text(typed: SlipForm) -> Text {
  komi = typed.read_head_start().komi_halves
  ending = typed.read_ending()
  :counted(count) = ending else return ending.notation(komi)
  black = "{count.black.territory} + {count.black.captures} = {points_text(count.black.halves())}"
  white_terms = "{count.white.territory} + {count.white.captures} + {points_text(komi)}"
  white = "{white_terms} = {points_text(count.white.halves() + komi)}"
  "Black {black}    White {white}    {ending.notation(komi)}"
}
