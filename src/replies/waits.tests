// A vaccine waits for a combined one that it would put off, if that saves a visit.
import ../helpers { example_tables, rule, tables_of }
import ../tables { DoseRule, Name, Tables }
import ./phone { ask, with_parts }

test "a lone HEPB waits for PENTA, if that saves a visit" {
  expect ask("CARD 3 KALO 35D") == """
    PLAN 3 2027-01-09 KALO age 35 days
    DUE BCG
    2027-01-15 BCG
    2027-01-22 PENTA OPV ROTA
    2027-02-19 PENTA OPV ROTA
    2027-03-19 PENTA OPV
    2027-09-03 MR YF
    2028-03-03 MR
    TOO-OLD POLIO-BIRTH

    """
  (village, ages) = each(("KALO", [29, 35]), ("TOWN", [29, 39]))
  expect not ask("CARD 3 {village} {each(ages[0]..=ages[1])}D").contains("HEPB")
}

test "HEPB waits for PENTA even if that leaves nothing for the next clinic" {
  expect ask("CARD 4 TOWN 35D BCG 2026-12-05") == """
    PLAN 4 2027-01-09 TOWN age 35 days
    DUE nothing
    2027-01-18 PENTA OPV ROTA
    2027-02-15 PENTA OPV ROTA
    2027-03-15 PENTA OPV
    2027-09-01 MR YF
    2028-02-28 MR
    TOO-OLD POLIO-BIRTH

    """
}

test "with a rough age, HEPB waits for the PENTA that suits the latest birthday" {
  expect ask("CARD 2 TOWN 1M") == """
    PLAN 2 2027-01-09 TOWN age 31-60 days
    DUE BCG
    2027-01-11 BCG
    2027-01-20 PENTA OPV ROTA
    2027-02-17 PENTA OPV ROTA
    2027-03-17 PENTA OPV
    2027-09-06 MR YF
    2028-03-03 MR
    TOO-OLD POLIO-BIRTH

    """
}

test "a vaccine waits for a combined one inside a PART" {
  expect ask("CARD 1 KALO 35D BCG ?", with_parts()) == """
    PART 1 2027-01-09 KALO age 35 days
    REFER BCG see a clinician: BCG has no date
    DUE nothing
    2027-01-22 PENTA OPV ROTA
    2027-02-19 PENTA OPV ROTA
    2027-03-19 PENTA OPV
    2027-09-03 MR YF
    2028-03-03 MR
    TOO-OLD POLIO-BIRTH

    """
}

test "HEPB doesn't wait if there are as many visits either way, or the wait is too long" {
  expect ask("CARD 5 TOWN 27D").contains("\nDUE BCG HEPB\n2027-01-11 BCG HEPB\n")

  (max_hold_days, first) = each((6, "BCG HEPB"), (7, "BCG"))
  expect ask("CARD 5 KALO 35D", Tables { ..example_tables(), max_hold_days })
    .contains("\nDUE {first}\n2027-01-15 {first}\n")
}

test "a wait doesn't override the order of preference on the combined vaccine's day" {
  (early, late) = ([rule(0)], [rule(5)])
  series: List<(Name, List<DoseRule>)> = [("A", early), ("B", late), ("C", late), ("D", late)]
  heading = "PLAN 7 2027-01-09 TOWN age 0 days"
  expect ask("CARD 7 TOWN 0D", tables_of(series, ["AB", "A", "C", "D"]))
    == "{heading}\nDUE nothing\n2027-01-14 AB C D\n"

  // BCD fills more needs than AB.
  expect ask("CARD 7 TOWN 0D", tables_of(series, ["AB", "A", "C", "D", "BCD"]))
    == "{heading}\nDUE A\n2027-01-11 A\n2027-01-14 BCD\n"
}
