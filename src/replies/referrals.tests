// Which reason a referral gives, and when it asks for the birth date.
import ../helpers { example_with, rough_age, rule, tables_of, with_max_age }
import ../tables { Tables }
import ./phone { ask, friday, with_parts }

test "a dose with no date, or an unknown vaccine, is referred" {
  (words, reason) = each(
    ("BCG", "BCG has no date"),
    ("BCG OPV 2026-06-01", "BCG has no date"),
    ("OPV 2026-06-01 ?", "OPV has no date"),
    ("OPV 2026-06-01 OPV", "OPV has no date"),
    ("PENTA1 2026-06-01", "PENTA1 isn't in the tables"),
    ("OPV 2026-06-01 2026-06-28", "OPV on 2026-06-28 was too soon after another dose of POLIO"),
  )
  expect ask("CARD 5 KALO 400D {words}", today: friday) == "REFER 5 see a clinician: {reason}\n"
}

test "a series that no further clinic days would finish is referred" {
  expect ask(
    "CARD 1 {each("ISLAND 53D HIB 2027-01-06", "KALO 400D HIB 2026-06-01")}",
    today: friday,
  ) == "REFER 1 see a clinician: no way was found to finish DTP\n"
}

test "of two reasons to refer, the one that comes up by the last clinic day is given" {
  expect ask("CARD 1 ISLAND 23M HIB 2027-01-06", today: friday).contains("ROTA {rough_age}")
  expect ask("CARD 1 KALO 23M HIB 2027-01-06", today: friday)
    .contains("no way was found to finish DTP")
}

test "a referral asks for the birth date if some birthday would get a calendar" {
  tables = with_max_age("HIB", 730)
  expect ask("CARD 8 TOWN 2025-03-09", tables).starts_with("PLAN 8 ")
  expect ask("CARD 8 TOWN 22M", tables) == "REFER 8 see a clinician: DTP {rough_age}\n"
  expect ask("CARD 8 TOWN 22M", with_parts(tables)).lines()[1]
    == "REFER DTP HEPB HIB see a clinician: DTP {rough_age}"
}

test "a referral asks for the birth date even if every birthday would get a calendar" {
  tables = Tables {
    ..tables_of([("A", [rule(100)]), ("B", [rule(0, 0, 103)])], ["AB"]),
    villages: example_with(`"thu", "fri"]`, `"thu", "fri", "sat", "sun"]`).villages,
  }

  expect ask("CARD 8 TOWN {each(91..=97)}D", tables).starts_with("PLAN 8 ")
  expect ask("CARD 8 TOWN 13W", tables) == "REFER 8 see a clinician: A {rough_age}\n"
}

test "a referral doesn't ask for the birth date if no birthday would get a calendar" {
  tables = with_max_age("HIB", 730)
  expect ask("CARD 8 TOWN 23M", tables)
    == "REFER 8 see a clinician: no way was found to finish DTP\n"
  expect ask("CARD 8 TOWN 23M", with_parts(tables)).lines()[1]
    == "REFER DTP HEPB HIB see a clinician: no way was found to finish DTP"
}
