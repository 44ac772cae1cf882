// The handicap list that goes on the academy's wall.
import unicode
import ./academy { Academy }
import ./handicap { head_start_for }
import ./rank { rank_text }
import ./score { points_text }

// Each pupil has a section, so that they only have to find their own name.
pub fn render(academy: Academy) -> Text {
  var list = "HANDICAP LIST\n"
  if academy.book.history.slips.last() is some(latest) {
    list.add("Includes games up to {latest.played}\n")
  }

  pupils = academy.attending()
  for pupil in pupils {
    list.add("\n{academy.book.name(pupil)}, {rank_text(academy.book.pupils[pupil].rank())}\n")
    var rows = List<List<Text>>()
    for opponent in pupils {
      if opponent == pupil { continue }
      head_start = head_start_for(academy.standings.pairing(pupil, opponent).step)
      rows.push([
        "  v {academy.book.name(opponent)}",
        academy.handicap_text(pupil, opponent),
        "komi {points_text(head_start.komi_halves)}",
        academy.streak_text(pupil, opponent),
      ])
    }

    list.add(unicode.format_table(rows, []))
  }

  list
}
