// Rare cases that the random ones once found. They're written out, so that no change to the drawing
// can lose them. Each has its tables in test/tables/model.
import ../helpers { rough_age }
import ./check { check_case }
import ./program { Child, aged_days, aged_weeks, kept_program, on_card }
import ./replies { reply_for }

// Checks the case against the model, and returns its kind, and its reply after the first line.
fn checked(tables: Str, child: Child) -> (Text, Text) {
  program = kept_program(tables)
  (check_case(program, child), reply_for(program, child).lines()[1..].join(" | "))
}

test "a vaccine doesn't wait if that would cost the child a dose" {
  expect checked("costly_wait", aged_days(2))
    == ("fewer visits", "DUE nothing | 2027-01-15 A | 2027-02-01 BC D | UNDATED B")
}

test "a vaccine doesn't wait if the child would then be referred" {
  expect checked("spoiling_wait", aged_weeks(3, [on_card("BC", 5)]))
    == ("soonest", "DUE nothing | 2027-01-13 D | 2027-02-03 AB | 2027-02-17 C | TOO-OLD A")
}

test "a calendar that cuts series short leads to no referral when it's followed" {
  expect checked("traded_doses_1", aged_days(21, [on_card("A", 8)]))
    == (
      "fewer doses",
      "DUE C | 2027-01-09 C | 2027-01-27 D | 2027-01-30 D | 2027-02-17 AB | TOO-OLD A D",
    )
  expect checked("traded_doses_2", aged_days(22, [on_card("D", 2)]))
    == ("fewer doses", "DUE nothing | 2027-01-12 D | 2027-01-24 AB | 2027-02-06 AB C | TOO-OLD B C")
}

test "a calendar may be finished only on a rough age's days, which are later than a birthday's" {
  expect checked("later_days_1", aged_weeks(3, [on_card("B", 18)]))
    == (
      "fewer doses",
      "DUE C | 2027-01-25 C | 2027-01-30 AB | 2027-02-25 D | 2027-03-16 D | TOO-OLD A",
    )
  expect checked("later_days_2", aged_weeks(1))
    == (
      "dose left out",
      "DUE C | 2027-01-09 C | 2027-01-12 B | 2027-01-22 AB C | 2027-02-03 AB | 2027-02-17 D | 2027-03-03 D | TOO-OLD A",
    )
}

test "a vaccine isn't due if following the reply would spoil a series halfway, for some birthdays" {
  expect checked("spoiled_halfway", aged_weeks(7))
    == ("clash avoided", "DUE C | 2027-01-11 ABD C | 2027-01-21 A | 2027-01-28 A | TOO-OLD B")
}

test "a series can be finished by a spaced dose on the same day as the card's last" {
  expect checked("same_day_dose", aged_days(27, [
    on_card("C", 19),
    on_card("B", 25),
    on_card("D", 6),
    on_card("BC", 0),
  ])) == ("soonest", "DUE A D | UNDATED A D")
}

test "a referral blames a rough age for the series that's in doubt" {
  (tables, child) = each(
    ("blamed_series_1", aged_weeks(4, [on_card("A", 12), on_card("AB", 0)])),
    ("blamed_series_2", aged_weeks(3, [on_card("ABD", 0)])),
    ("blamed_series_3", aged_weeks(4, [on_card("B", 2)])),
    ("blamed_series_4", aged_weeks(1, [on_card("B", 1), on_card("D", 0)])),
  )
  expect check_case(kept_program(tables), child) == "series in doubt"
  expect reply_for(kept_program(tables), child) == "REFER 1 see a clinician: C {rough_age}\n"
}
