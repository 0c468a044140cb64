// A PLAN's visits, and how the village's clinic days place them.
import ../helpers { example_with, tables_in }
import ./phone { ask, friday }

test "a card with a long gap gets a calendar" {
  expect ask("CARD 17 KALO 14M BCG 2025-10-20 PENTA 2025-12-05 OPV 2025-12-05", today: friday)
    == """
      PLAN 17 2027-01-08 KALO age 445-456 days
      DUE PENTA MR OPV ROTA YF
      2027-01-08 PENTA MR OPV ROTA YF
      2027-02-05 PENTA OPV ROTA MR
      TOO-OLD POLIO-BIRTH

      """
}

test "with no clinic today, the calendar starts at the next one" {
  expect ask(
    "CARD 1 ISLAND 2026-10-01 BCG 2026-10-01 OPV0 2026-10-01 ROTA 2026-11-12 2026-12-10",
    today: friday,
  ) == """
    PLAN 1 2027-01-08 ISLAND age 99 days
    DUE PENTA OPV
    2027-01-20 PENTA OPV
    2027-03-03 PENTA OPV
    UNDATED POLIO DTP HEPB HIB MEASLES RUBELLA YF

    """
}

test "a closed clinic moves a visit" {
  // The child is 270 days old on 24 March, and KALO is closed on the 26th.
  three = "2026-08-08 2026-09-05 2026-10-03"
  doses = "BCG 2026-06-27 OPV0 2026-06-27 PENTA {three} OPV {three} ROTA 2026-08-08 2026-09-05"
  expect ask("CARD 4 KALO 2026-06-27 {doses}") == """
    PLAN 4 2027-01-09 KALO age 196 days
    DUE nothing
    2027-04-02 MR YF
    2027-09-24 MR

    """
}

test "a village whose days aren't fixed yet has doses due, and no visits" {
  expect ask("CARD 7 NEW 100D", example_with(`"TOWN"`, `"NEW": {}, "TOWN"`)) == """
    PLAN 7 2027-01-09 NEW age 100 days
    DUE PENTA BCG OPV ROTA
    TOO-OLD POLIO-BIRTH
    UNDATED BCG POLIO DTP HEPB HIB ROTA MEASLES RUBELLA YF

    """
}

test "visits run past the tables' own maximum age" {
  expect ask("CARD 5 KALO 1825D") == """
    PLAN 5 2027-01-09 KALO age 1825 days
    DUE PENTA MR BCG OPV YF
    2027-01-15 PENTA MR BCG OPV YF
    2027-02-12 PENTA OPV MR
    2027-03-12 PENTA OPV
    TOO-OLD POLIO-BIRTH ROTA

    """
}

test "a dose that was given today isn't due again" {
  expect ask("CARD 1 KALO 0D BCG 2027-01-08 OPV0 2027-01-08 HEPB 2027-01-08", today: friday)
    .contains("DUE nothing\n")
}

test "a dose isn't held if the soonest calendar has as few visits" {
  // Holding OPV until 12 February would also keep clear of the HIB, with as many visits as these.
  expect ask("CARD 1 TOWN 1402D DTP 2025-03-13 2025-05-19 HIB 2026-12-18", today: friday) == """
    PLAN 1 2027-01-08 TOWN age 1402 days
    DUE MR BCG OPV HEPB YF
    2027-01-08 MR BCG OPV HEPB YF
    2027-01-15 HIB
    2027-02-05 OPV HEPB MR
    2027-03-05 PENTA OPV
    TOO-OLD POLIO-BIRTH ROTA

    """
}

const three_spaced_json: [u8] = embed "../../test/tables/three_spaced.json"

test "a hold doesn't put off all that's left until after the last clinic day" {
  request = "CARD 6 ISLAND {each("100D", "2026-10-01")}"
  expect ask(request, tables_in(three_spaced_json)) == """
    PLAN 6 2027-01-09 ISLAND age 100 days
    DUE nothing
    2027-02-02 A B C
    2027-03-16 A
    UNDATED B C

    """
}
