// A time on the academy's wall clock, to the minute.
import time

// Korea has no daylight saving time.
const utc_offset = 9h
const minutes_per_day = 24 * 60

// Minutes since 1970 began in Seoul. The range is that of a Date, the years 0 to 9999.
type Minutes = Int where -719_528 * minutes_per_day <= it < 2_932_897 * minutes_per_day

pub data SeoulTime { minutes: Minutes }

pub fn SeoulTime.on(date: time.Date, clock: time.TimeOfDay) -> SeoulTime {
  SeoulTime { minutes: date.day_number() * minutes_per_day + clock.hour * 60 + clock.minute }
}

pub fn SeoulTime.at(moment: Moment) -> SeoulTime {
  shifted = moment + utc_offset
  SeoulTime.on(time.date(shifted), time.time_of_day(shifted))
}

pub fn SeoulTime.date(self) -> time.Date {
  time.Date.from_day_number(@minutes.floor_div(minutes_per_day))
}

pub fn SeoulTime.clock_text(self) -> Text {
  claim written_minutes(result) == some(@minutes.floor_mod(24 * 60))

  since_midnight = @minutes.floor_mod(minutes_per_day)
  "{(since_midnight / 60).zero_pad(2)}:{(since_midnight % 60).zero_pad(2)}"
}

// The minutes since midnight, if a text is an hour's digits, an optional colon and two more digits.
pub spec fn written_minutes(text: [u8]) -> Int? {
  if text.size < 3 { return none }
  minute_digits = text[text.size - 2..]
  hour_digits = text[..text.size - if text[text.size - 3] == ':' { 3 } else { 2 }]
  (hour, minute) = (try hour_digits.parse_digits(10), try minute_digits.parse_digits(10))
  if hour < 24 and minute < 60 { 60 * hour + minute } else { none }
}

// Reads a time such as 16:30, 9:05 or 1630.
pub fn parse_clock(text: Str) -> time.TimeOfDay? {
  claim match result {
    some(clock) => written_minutes(text) == some(60 * clock.hour + clock.minute)
    none => written_minutes(text) is none
  }

  minute = text.last_bytes(2)
  hour = text.trim_suffix(minute).trim_suffix(":")
  time.TimeOfDay.of(try Int.of(try hour.to_u64()), try Int.of(try minute.to_u64()), 0)
}

pub SeoulTime is Shown {
  fn text(self) -> Text { "{@date()} {@clock_text()}" }
}

pub SeoulTime is FromText {
  fn read(text: Str) -> SeoulTime? {
    (date, clock) = text.cut(' ')
    SeoulTime.on(try time.Date.parse(date), try parse_clock(try clock))
  }
}

pub proof fn time_reads_back(played: SeoulTime) {
  claim SeoulTime.read(played.text()) == some(played)
}

test "a time reads back as it's written" (played: SeoulTime) {
  expect SeoulTime.read("{played}") == played
}

test "Seoul is nine hours ahead of UTC" {
  expect "{SeoulTime.at(Moment.epoch() + 16h + 59s)}" == "1970-01-02 01:00"
}

test "the colon is optional, but the minutes aren't" {
  expect parse_clock(each("9:05", "09:05", "905", "0905")) == time.TimeOfDay.of(9, 5, 0)
  expect parse_clock(each("", "9", "16", "9:5", "24:00", "9:60", "9:05:00", "네시")) is none
}
