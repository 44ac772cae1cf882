// The ladder's two numbers as the teacher types them.
import ./book { Change }
import ./form { read_number }
import ./ladder { Rules, max_win_count }

pub data RulesForm { streak_length: Text, wins_to_promote: Text }

pub fn RulesForm.new(rules: Rules) -> RulesForm {
  RulesForm { streak_length: "{rules.streak_length}", wins_to_promote: "{rules.wins_to_promote}" }
}

pub fn RulesForm.to_change(self) -> Change {
  :set_rules(Rules {
    streak_length: read_number(:streak_length, @streak_length, 1, max_win_count),
    wins_to_promote: read_number(:wins_to_promote, @wins_to_promote, 1, max_win_count),
  })
}
