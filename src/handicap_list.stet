// The handicap list that goes on the academy's wall.
import unicode
import ./academy { Academy }
import ./handicap { head_start_for }
import ./score { points_text }
import ./slip { PupilId }

// Each pupil has a section, so that they only have to find their own name.
pub fn render(academy: Academy) -> Text {
  var list = "HANDICAP LIST\n"
  if academy.book.history.slips.last() is some(latest) {
    list.add("Includes games up to {latest.played}\n")
  }

  pupils = academy.attending()
  for pupil in pupils {
    list.add("\n{academy.book.name_and_rank(pupil)}\n")
    opponents = pupils.filter(opponent => opponent != pupil)
    rows = unicode.format_table(opponents.map(opponent => row(academy, pupil, opponent)), [])
    for line in rows.lines() { list.add("  v {line}\n") }
  }

  list
}

// Returns the opponent's name, the handicap, the komi and the streak.
pub fn row(academy: Academy, pupil: PupilId, opponent: PupilId) -> List<Text> {
  head_start = head_start_for(academy.standings.pairing(pupil, opponent).step)
  [
    academy.book.name(opponent),
    academy.handicap_text(pupil, opponent),
    "komi {points_text(head_start.komi_halves)}",
    academy.streak_text(pupil, opponent),
  ]
}
