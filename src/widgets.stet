// The parts that the screens share.
import extra/term_ui as ui
import extra/tui { Run, Style }
import ./book { Book }
import ./form { Field, read_player }
import ./line { Line, Tone }

pub const muted = Style { dim: true }
pub const accent = Style { color: :cyan, bold: true }

pub table tone_style(tone: Tone) -> Style {
  :heading => accent
  :plain   => Style {}
  :good    => Style { color: :green }
  :warning => Style { color: :red, bold: true }
}

pub fn line(content: Line) { ui.text(content.text, style: tone_style(content.tone)) }

// A teacher who has just typed a name is probably still typing Hangul, so shortcuts and choices
// also answer to the letter that shares their key on a Korean keyboard. These are on the keys a to
// z.
const hangul_keys = "ㅁㅠㅊㅇㄷㄹㅎㅗㅑㅓㅏㅣㅡㅜㅐㅔㅂㄱㄴㅅㅕㅍㅈㅌㅛㅋ".char_list()

fn is_letter_pressed(letter: Char, help: Str = "") -> Bool {
  require letter is 'a'..='z'

  hangul = hangul_keys[Int(letter) - Int('a')]
  ui.is_pressed(:char(letter), help: help) or ui.is_pressed(:char(hangul))
}

pub table Shortcut | letter: Char {
  add              | 'n'
  announce         | 'a'
  withdraw         | 'w'
  regrade          | 'r'
  set_handicap     | 'h'
  delete           | 'd'
  save             | 'y'
  quit             | 'q'
}

pub fn is_pressed(shortcut: Shortcut, help: Str) -> Bool {
  is_letter_pressed(shortcut.letter, help)
}

pub fn key_hint(key: Str, action: Str) {
  ui.styled_text([
    Run { text: key, style: Style { bold: true } },
    Run { text: " {action}", style: muted },
  ])
}

fn field_title(field: Field) {
  style = if ui.has_focus(field.name) { accent } else { Style {} }
  ui.label(field.title, style: style, width: :fixed(18))
}

pub fn text_field(field: Field, edit typed: Text, hint: Str = "", placeholder: Str = "____") {
  ui.row(gap: 1, () => {
    field_title(field)
    _ = ui.text_input(field.name, edit typed, placeholder: placeholder, width: :fixed(16))
    ui.label(hint, style: muted, width: :fill)
  })
}

// A text field that takes the rest of its row.
pub fn wide_field(field: Field, edit typed: Text, placeholder: Str) {
  ui.row(gap: 1, () => {
    field_title(field)
    _ = ui.text_input(field.name, edit typed, placeholder: placeholder)
  })
}

pub fn player_field(field: Field, edit typed: Text, book: Book) {
  hint = player_hint(field, typed, book)
  text_field(field, edit typed, hint)
}

fn player_hint(field: Field, typed: Str, book: Book) -> Text {
  if typed.is_empty() { return "a name, or the start of one" }
  pupil = read_player(field, typed, book) catch problem { return problem.message }
  book.name_and_rank(pupil)
}

// Returns the position of the choice, which is made by its first letter, Left, Right or Space.
pub fn choice_field(field: Field, titles: [Str], chosen: Size?) -> Size? {
  var picked = chosen
  ui.row(gap: 1, () => {
    field_title(field)
    ui.control(field.name, has_focus => {
      var runs = List<Run>()
      for index, title in titles {
        letter = Char(title[0].lower_ascii())
        if is_letter_pressed(letter) or ui.is_pressed(:char(letter.upper_ascii())) {
          picked = index
        }

        mark = if chosen == index { "x" } else { " " }
        style = Style { bold: chosen == index, color: if has_focus { :cyan } else { :usual } }
        runs.push(Run { text: "({mark}) {title}  ", style })
      }

      ui.styled_text(runs)
      last = titles.size - 1
      if ui.is_pressed(:left) { picked = ((chosen else 0) + last) % titles.size }
      if ui.is_pressed(:char(' '), help: "choose") or ui.is_pressed(:right) {
        picked = ((chosen else last) + 1) % titles.size
      }
    })
  })

  picked
}

// Moves through a form's fields, and returns true when the teacher asks for the preview.
pub fn navigate(fields: [Field]) -> Bool {
  var is_submitted = ui.is_pressed(:char('s'), mods: :ctrl, help: "check and preview")
  at = fields.find_where(field => ui.has_focus(field.name)) else return is_submitted
  ui.intercept_keys(event => {
    match event {
      :key(:enter, _) if at == fields.size - 1 => is_submitted = true
      :key(:enter | :down, _) => ui.focus(fields[(at + 1) % fields.size].name)
      :key(:up, _) => ui.focus(fields[(at - 1).floor_mod(fields.size)].name)
      else => return false
    }

    true
  })

  is_submitted
}
