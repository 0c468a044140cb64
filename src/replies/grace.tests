// A few days' grace, for the doses on a card.
import ../helpers { example_with, rough_age }
import ../tables { Tables }
import ./phone { ask, with_grace, with_parts }

test "doses at 38 days count if there are four days' grace" {
  request = "CARD 1 KALO 2025-10-01 BCG 2025-10-01 PENTA 2025-11-08 OPV 2025-11-08 ROTA 2025-11-08"
  expect ask(request, with_grace(4)) == """
    PLAN 1 2027-01-09 KALO age 465 days
    DUE PENTA MR OPV ROTA YF
    2027-01-15 PENTA MR OPV ROTA YF
    2027-02-12 PENTA OPV MR
    TOO-OLD POLIO-BIRTH

    """
  referral = "REFER 1 see a clinician: PENTA on 2025-11-08 was before the minimum age for DTP\n"
  expect ask(request, with_grace(each(3, 0))) == referral and ask(request) == referral
}

test "with four days' grace, doses that are 24 days apart count, but not 23" {
  expect ask("CARD 2 KALO 2025-10-01 OPV 2026-11-24 2026-12-18", with_grace(4)) == """
    PLAN 2 2027-01-09 KALO age 465 days
    DUE PENTA MR BCG ROTA YF
    2027-01-15 PENTA MR BCG OPV ROTA YF
    2027-02-12 PENTA ROTA MR
    2027-03-12 PENTA
    TOO-OLD POLIO-BIRTH

    """
  expect ask("CARD 2 KALO 2025-10-01 OPV 2026-11-25 2026-12-18", with_grace(4))
    == "REFER 2 see a clinician: OPV on 2026-12-18 was too soon after another dose of POLIO\n"
}

test "a dose may be short of both its age and its interval, but graces don't add up" {
  request = "CARD 3 KALO 2025-10-01 PENTA 2025-11-12 2025-12-06"
  reply = ask("{request} 2026-01-03", with_grace(4))
  expect reply.starts_with("PLAN 3 ") and reply.contains("\nDUE MR BCG OPV ROTA YF\n")
  expect not reply.contains("PENTA")
  expect ask("{request} 2025-12-30", with_grace(4))
    == "REFER 3 see a clinician: PENTA on 2025-12-30 was before the minimum age for DTP\n"
}

test "a dose that was given early today counts, and the next keeps its full minimum age" {
  expect ask("CARD 6 KALO 39D PENTA 2027-01-09", with_grace(4)) == """
    PLAN 6 2027-01-09 KALO age 39 days
    DUE BCG
    2027-01-15 BCG OPV ROTA
    2027-02-12 PENTA OPV ROTA
    2027-03-12 PENTA OPV
    2027-09-03 MR YF
    2028-02-25 MR
    TOO-OLD POLIO-BIRTH

    """
}

test "with a rough age, a dose has to be within the grace for every birthday" {
  reply = ask("CARD 5 KALO 66W OPV 2025-11-11", with_grace(4))
  expect reply.starts_with("PLAN 5 ") and reply.contains("\nDUE PENTA MR BCG OPV ROTA YF\n")

  (given, fault) = each(
    ("2025-11-10", rough_age),
    ("2025-11-05", rough_age),
    ("2025-11-04", "was before the minimum age for POLIO"),
  )
  expect ask("CARD 5 KALO 66W OPV {given}", with_grace(4))
    == "REFER 5 see a clinician: OPV on {given} {fault}\n"
}

test "a dose within the grace puts no group in doubt" {
  expect ask("CARD 6 KALO 2025-10-01 MR 2026-06-25 OPV 2025-11-07", with_parts(with_grace(4)))
    == """
      PART 6 2027-01-09 KALO age 465 days
      REFER POLIO see a clinician: OPV on 2025-11-07 was before the minimum age for POLIO
      DUE PENTA BCG ROTA YF MR
      2027-01-15 PENTA BCG ROTA YF MR
      2027-02-12 PENTA ROTA
      2027-03-12 PENTA
      TOO-OLD POLIO-BIRTH

      """
}

test "there's no grace for spacing, for a maximum age or before birth" {
  (words, reason) = each(
    (
      "MR 2026-08-01 YF 2026-08-28",
      "YF on 2026-08-28 was too soon after a vaccine that's kept apart from YF",
    ),
    ("OPV0 2025-10-16", "OPV0 on 2025-10-16 was after the maximum age for POLIO-BIRTH"),
    ("BCG 2025-09-30", "BCG on 2025-09-30 was before the minimum age for BCG"),
  )
  expect ask("CARD 4 KALO 2025-10-01 {words}", with_grace(4))
    == "REFER 4 see a clinician: {reason}\n"
}

test "there's no grace for the tables' own maximum age" {
  expect ask("CARD 4 KALO 1826D", with_grace(4))
    == "REFER 4 see a clinician: the child is older than the tables cover\n"
}

test "two doses on one day are referred, even if the grace is as long as their interval" {
  short = example_with(`"min_interval_days": 28`, `"min_interval_days": 4`)
  tables = Tables { ..short, grace_days: each(4, 7) }
  request = "CARD 4 KALO 2025-10-01 OPV 2026-06-01"
  expect ask("{request} 2026-06-02", tables).starts_with("PLAN 4 ")
  expect ask("{request} 2026-06-01", tables)
    == "REFER 4 see a clinician: OPV on 2026-06-01 was too soon after another dose of POLIO\n"
}

test "no dose is due or planned early, however much grace there is" {
  request = each(
    "CARD 7 KALO 39D",                  // Today is three days short of PENTA's minimum age.
    "CARD 7 KALO 35D",                  // The next clinic is one day short of it.
    "CARD 7 KALO 400D OPV 2026-12-13",  // Today is one day short of OPV's interval.
    "CARD 7 KALO 400D OPV 2026-12-19",  // So is the next clinic.
  )
  reply = ask(request)
  expect reply.starts_with("PLAN 7 ") and ask(request, with_grace(7)) == reply
}
