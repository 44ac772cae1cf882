// Ranks, from 30 kyu up to 9 dan.

const kyu_count = 30
const dan_count = 9
pub const top_rank = kyu_count + dan_count - 1

// The number of ranks above 30 kyu, so a stronger pupil has a larger one.
pub type Rank = Int where 0 <= it <= top_rank

pub fn rank_text(rank: Rank) -> Text {
  if rank < kyu_count { "{kyu_count - rank}k" } else { "{rank - kyu_count + 1}d" }
}

// Reads a rank such as 12k or 1d, or in Korean, 12급 or 1단.
pub fn parse_rank(text: Str) -> Rank? {
  unit_at = text.bytes.find_where(byte => not byte.is_digit()) else return none
  number = try text[..unit_at].to_int()
  match text[unit_at..].trim().lower_ascii() {
    "k" | "kyu" | "급" if 1 <= number <= kyu_count => kyu_count - number
    "d" | "dan" | "단" if 1 <= number <= dan_count => kyu_count + number - 1
    else => none
  }
}

pub proof fn rank_reads_back(rank: Rank) {
  claim parse_rank(rank_text(rank).trim()) == some(rank) by { cases rank }
}

test "every rank reads back as it's written" {
  rank = each(0..=top_rank)
  expect parse_rank(rank_text(rank)) == rank
}

test "1 dan comes straight after 1 kyu" {
  expect parse_rank("1급") == 29 and parse_rank("1 Dan") == 30
}

test "other text isn't a rank" {
  expect parse_rank(each("", "5", "k", "0k", "31k", "10d", "-1d", "5p")) is none
}
