import ./helpers { date, day }

fn birthdays(word: Str, today: Str = "2027-01-08") -> Text? {
  birth = try parse(word, date(today))
  "{Date.from_day_number(birth.earliest)} to {Date.from_day_number(birth.latest)}"
}

expect birthdays("2025-11-02") == "2025-11-02 to 2025-11-02"
expect birthdays("0D") == "2027-01-08 to 2027-01-08"
expect birthdays("365D") == "2026-01-08 to 2026-01-08"
expect birthdays("6W") == "2026-11-21 to 2026-11-27"
expect birthdays("0M") == "2026-12-09 to 2027-01-08"
expect birthdays("14M") == "2025-10-09 to 2025-11-08"
expect birthdays("2Y") == "2024-01-09 to 2025-01-08"
expect birthdays("1M", today: "2027-02-28") == "2026-12-29 to 2027-01-31"
expect birthdays("1M", today: "2027-03-30") == "2027-01-31 to 2027-02-28"
expect birthdays("1Y", today: "2029-02-28") == "2027-03-01 to 2028-02-29"

test "a word that isn't a birth date or a count with its unit isn't an age" {
  word = each(
    "",
    "14",
    "M",
    "-1D",
    "+1D",
    "1.5Y",
    "1Y2M",
    "14é",
    "2027-01-09",
    "2026-02-30",
    "3000Y",
    "99999999999999999999D",
  )
  expect birthdays(word) is none
}

test "an age in months has just the birthdays that someone would call that age" {
  for today in date("2027-12-25").through(date("2029-01-05")) {
    for months in [0, 1, 2, 9, 12, 15] {
      birth = try parse("{months}M", today)
      for days_old in 0..500 {
        born = try today.plus_days(-days_old)
        by_day_of_month = born.months_until(today) == months
        by_end_of_month =
          (try born.plus_months(months)) <= today and today < (try born.plus_months(months + 1))
        expect (birth.earliest <= born.day_number() <= birth.latest)
          == (by_day_of_month or by_end_of_month)
      }
    }
  }
}
