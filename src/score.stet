// Scores one game by the Korean rules: territory plus captures, with komi added to White's total.
// Scores are whole numbers of half points, so nothing is ever rounded.

pub const board_points = 19 * 19
pub const max_stones = 9

// A ko fight can capture more stones than the board holds, so this only keeps the sums in range.
pub const max_captures = 9999

pub type Territory = Int where 0 <= it <= board_points
pub type Captures = Int where 0 <= it <= max_captures

// A single stone is just the first move, which is written as none.
pub type Stones = Int where 0 <= it <= max_stones and it != 1

// In half points. A negative komi goes to Black.
pub type Komi = Int where -2 * board_points <= it <= 2 * board_points

pub table Color | title: Str {
  black         | "Black"
  white         | "White"
}

pub data HeadStart { stones: Stones, komi_halves: Komi }

// What one player surrounded, and the stones that they took, including dead ones.
pub data Tally { territory: Territory, captures: Captures }

pub data Count { black: Tally, white: Tally }
  where black.territory + white.territory <= board_points

pub type Ending = counted(Count) | resigned(loser: Color)

// Returns Black's lead in half points, which is negative if White is ahead.
pub fn Count.black_lead(self, komi: Komi) -> Int {
  claim result
    == 2 * (@black.territory - @white.territory + @black.captures - @white.captures) - komi

  @black.halves() - (@white.halves() + komi)
}

pub fn Tally.halves(self) -> Int { 2 * (@territory + @captures) }

// Returns none for a draw.
pub fn Ending.winner(self, komi: Komi) -> Color? {
  claim if self is :resigned(loser) { result is some(color) and color != loser }
  claim if self is :counted(count) {
    (result == some(:black)) == (count.black_lead(komi) > 0)
      and (result == some(:white)) == (count.black_lead(komi) < 0)
  }

  // Half a point is enough to win.
  claim if komi % 2 != 0 { result is not none }

  match self {
    :resigned(:black) => :white
    :resigned(:white) => :black
    :counted(count) if count.black_lead(komi) > 0 => :black
    :counted(count) if count.black_lead(komi) < 0 => :white
    :counted(_) => none
  }
}

// Returns the result as go players write it, such as B+3.5 or W+R.
pub fn Ending.notation(self, komi: Komi) -> Text {
  winner = @winner(komi) else return "Draw"
  initial = winner.title.first_bytes(1)
  match self {
    :resigned(_) => "{initial}+R"
    :counted(count) => "{initial}+{points_text(count.black_lead(komi).abs())}"
  }
}

pub fn HeadStart.text(self) -> Text {
  stones = if @stones == 0 { "no" } else { "{@stones}" }
  "{stones} stones, komi {points_text(@komi_halves)}"
}

pub fn points_text(halves: Int) -> Text {
  // Points are shown as exactly what they are.
  claim written_halves(result) == some(halves)
  claim result.trim() == result

  sign = if halves < 0 { "-" } else { "" }
  half = if halves % 2 != 0 { ".5" } else { "" }
  "{sign}{(halves / 2).abs()}{half}"
}

// What a text means in half points, if it's an optional minus, digits, and an optional .0 or .5.
pub spec fn written_halves(text: [u8]) -> Int? {
  unsigned = if text.starts_with("-") { text[1..] } else { text }
  has_half = unsigned.ends_with(".5")
  has_fraction = has_half or unsigned.ends_with(".0")
  digits = if has_fraction { unsigned[..unsigned.size - 2] } else { unsigned }
  if digits.size == 0 or any byte in digits { not '0' <= byte <= '9' } { return none }
  halves = 2 * value_of_digits(digits, 10) + Int(has_half)
  if text.starts_with("-") { -halves } else { halves }
}

// Reads points such as 6.5, 7 or -0.5, and returns them as half points.
pub fn parse_points(text: Str) -> Int? {
  // Nothing is rounded or misread, and points are refused only if they don't fit in an Int.
  claim if result is some(halves) { written_halves(text) == some(halves) }
  claim if written_halves(text) is some(halves) and -(1 << 63) < halves < 1 << 63 {
    result is not none
  }

  (digits, fraction) = text.trim_prefix("-").cut('.')
  whole = try Int.of(try digits.to_u64())
  half = match fraction else "0" {
    "0" => 0
    "5" => 1
    else => return none
  }

  halves = (try whole.checked_mul(2)) + half
  if text.starts_with("-") { -halves } else { halves }
}
