// Turns an age, as a worker gives it, into the birthdays that it could mean.
import time { Date, DayNumber }

// The child was born on one of these days, and we may not know which.
pub data Birth { earliest: DayNumber, latest: DayNumber } where earliest <= latest

pub fn Birth.on(day: DayNumber) -> Birth { Birth { earliest: day, latest: day } }

// Reads a birth date, or a count of completed days, weeks, months or years, such as 14M. Returns
// none for anything else, and for a birth after today or before the year 0.
pub fn parse(word: Str, today: Date) -> Birth? {
  if Date.parse(word) is some(born) {
    return if born <= today { Birth.on(born.day_number()) } else { none }
  }

  unit = try word.bytes.last()
  count = Int(try u16.of(try word.bytes[..word.size - 1].parse_digits(10)))
  match unit {
    'D' => aged_in_days(count, count, today)
    'W' => aged_in_days(7 * count, 7 * count + 6, today)
    'M' => aged_in_months(count, count, today)
    'Y' => aged_in_months(12 * count, 12 * count + 11, today)
    else => none
  }
}

fn aged_in_days(fewest: Size, most: Size, today: Date) -> Birth? {
  Birth {
    earliest: try DayNumber.of(today.day_number() - most),
    latest: try DayNumber.of(today.day_number() - fewest),
  }
}

// People differ on whether a child born on 31 January is a month old on 28 February. The range
// has room for both views: on a month's last day, it reaches the last day of the month of birth.
fn aged_in_months(fewest: Size, most: Size, today: Date) -> Birth? {
  earliest = try (try today.plus_months(-most - 1)).plus_days(1)
  tomorrow = try today.plus_days(1)
  latest = if tomorrow.day == 1 {
    try (try tomorrow.plus_months(-fewest)).plus_days(-1)
  } else {
    try today.plus_months(-fewest)
  }

  Birth { earliest: earliest.day_number(), latest: latest.day_number() }
}
