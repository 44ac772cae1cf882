// What the forms share: their fields, and how they report a mistake in one.

pub table Field   | title: Str {
  date            | "Date played"
  clock           | "Time started"
  black           | "Black"
  white           | "White"
  stones          | "Stones used"
  komi            | "Komi used"
  ending          | "Ending"
  black_territory | "Black's territory"
  black_captures  | "Black's captures"
  white_territory | "White's territory"
  white_captures  | "White's captures"
  winner          | "Winner on slip"
  margin          | "Margin on slip"
  pupil_name      | "Name"
  starting_rank   | "Starting rank"
  attendance      | "Attendance"
  streak_length   | "Wins in a streak"
  wins_to_promote | "Wins to promote"
}

pub data Problem { field: Field, message: Text }

pub spec fn spells(typed: Str, number: Int) -> Bool { parsed_int(typed.trim()) == some(number) }

pub fn read_number(field: Field, typed: Str, low: Int, high: Int) -> Int {
  if typed.trim().to_int() is some(number) and low <= number <= high { return number }
  fail Problem { field, message: "{field.title} must be a whole number from {low} to {high}." }
}
