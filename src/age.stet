// Turns an age, as a worker gives it, into the birthdays that it could mean.
import time { Date, DayNumber }

// The child was born on one of these days, and we may not know which.
pub data Birth { earliest: DayNumber, latest: DayNumber } where earliest <= latest

pub fn Birth.on(day: DayNumber) -> Birth { Birth { earliest: day, latest: day } }

// What a worker means by an age, for claims to use: whether a child who was born on that day could
// be described by the word today.
pub spec fn describes(word: [u8], born: Date, today: Date) -> Bool {
  if time.parsed_date(word) is some(date) { return born == date }
  unit = word.last() else return false
  count = word[..word.size - 1].parse_digits(10) else return false
  days_old = time.epoch_day(today) - time.epoch_day(born)
  match unit {
    'D' => days_old == count
    'W' => days_old.floor_div(7) == count
    'M' => is_months_old(born, today, count, count)
    'Y' => is_months_old(born, today, 12 * count, 12 * count + 11)
    else => false
  }
}

// A month is completed on the day of the month on which the child was born. If a month has no such
// day, some people count it on its last day, and others on the next.
spec fn is_months_old(born: Date, today: Date, fewest: Int, most: Int) -> Bool {
  begun = 12 * (today.year - born.year) + today.month - born.month
  is_last_day = today.day == time.month_length(today.year, today.month)
  (today.day >= born.day or is_last_day) and fewest <= begun <= most
    or today.day < born.day and fewest <= begun - 1 <= most
}

pub spec fn Birth.has(self, born: Date) -> Bool { @earliest <= time.epoch_day(born) <= @latest }

// Reads a birth date, or a count of completed days, weeks, months or years, such as 14M. Returns
// none for anything else, and for a birth after today or before the year 0.
pub fn parse(word: Str, today: Date) -> Birth? {
  claim if result is some(birth) {
    every born: Date { birth.has(born) == describes(word, born, today) }
  }

  claim if result is some(birth) { birth.latest <= time.epoch_day(today) }

  if Date.parse(word) is some(born) {
    return if born <= today { Birth.on(born.day_number()) } else { none }
  }

  unit = try word.bytes.last()
  count = Int(try u16.of(try word.bytes[..word.size - 1].parse_digits(10)))
  match unit {
    'D' => aged_in_days(count, count, today)
    'W' => aged_in_days(7 * count, 7 * count + 6, today)
    'M' => aged_in_months(count, count, today)
    'Y' => aged_in_months(12 * count, 12 * count + 11, today)
    else => none
  }
}

fn aged_in_days(fewest: Size, most: Size, today: Date) -> Birth? {
  require fewest <= most

  Birth {
    earliest: try DayNumber.of(today.day_number() - most),
    latest: try DayNumber.of(today.day_number() - fewest),
  }
}

// People differ on whether a child born on 31 January is a month old on 28 February. The range
// has room for both views: on a month's last day, it reaches the last day of the month of birth.
fn aged_in_months(fewest: Size, most: Size, today: Date) -> Birth? {
  require fewest <= most
  claim if result is some(birth) {
    every born: Date { birth.has(born) == is_months_old(born, today, fewest, most) }
  }

  claim if result is some(birth) { birth.latest <= time.epoch_day(today) }

  too_early = try today.plus_months(-most - 1)
  earliest = try too_early.plus_days(1)
  same_day = try today.plus_months(-fewest)
  is_last_day = today.day == time.days_in_month(today.year, today.month)
  latest = if is_last_day { same_day.with_day(31) } else { same_day }

  // Days are in the order of their years, months and days, which is what `is_months_old` compares.
  prove every born: Date {
    (time.epoch_day(too_early) < time.epoch_day(born) <= time.epoch_day(latest))
      == is_months_old(born, today, fewest, most)
  } by {
    time.epoch_day_is_monotonic(too_early, born)
    time.epoch_day_is_monotonic(latest, born)
  }

  Birth { earliest: earliest.day_number(), latest: latest.day_number() }
}
