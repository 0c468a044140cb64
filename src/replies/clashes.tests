// What's due on a day with no clinic has to fit the visits.
import ../helpers { example_with }
import ./phone { ask }

test "a dose isn't due if a visit's combined vaccine would repeat it too soon" {
  expect ask("CARD 1 RIDGE 40D") == """
    PLAN 1 2027-01-09 RIDGE age 40 days
    DUE BCG
    2027-01-12 PENTA BCG OPV ROTA
    2027-02-09 PENTA OPV ROTA
    2027-03-09 PENTA OPV
    2027-09-14 MR YF
    2028-03-14 MR
    TOO-OLD POLIO-BIRTH

    """
  expect ask("CARD 3 ISLAND 64D DTP 2026-12-18") == """
    PLAN 3 2027-01-09 ISLAND age 64 days
    DUE BCG OPV ROTA
    2027-01-20 PENTA BCG OPV ROTA
    2027-03-03 PENTA OPV ROTA
    TOO-OLD POLIO-BIRTH
    UNDATED POLIO HEPB HIB MEASLES RUBELLA YF

    """
}

test "a dose isn't due if a visit has a vaccine that's kept apart from it" {
  expect ask("CARD 2 RIDGE 448D MR 2026-08-01") == """
    PLAN 2 2027-01-09 RIDGE age 448 days
    DUE PENTA BCG OPV ROTA
    2027-01-12 PENTA BCG OPV ROTA YF MR
    2027-02-09 PENTA OPV ROTA
    2027-03-09 PENTA OPV
    TOO-OLD POLIO-BIRTH

    """
}

test "two spaced vaccines are both due if both are then crossed off" {
  expect ask("CARD 4 RIDGE 300D").contains("\nDUE PENTA MR BCG OPV ROTA YF\n")
}

test "a vaccine that's in no visit can be due" {
  reply = ask("CARD 5 ISLAND 14D")
  expect reply.contains("\nDUE BCG OPV0 HEPB\n") and reply.contains("\nTOO-OLD POLIO-BIRTH\n")
}

test "a dose is due if the visit comes exactly its interval later, but not a day sooner" {
  (first, due) = each(("2027-02-06", "BCG HEPB"), ("2027-02-05", "BCG"))
  far = `"FAR": { "dates": ["` + first + `", "2027-03-06", "2027-04-03"] }, "TOWN"`
  expect ask("CARD 6 FAR 20D", example_with(`"TOWN"`, far)) == """
    PLAN 6 2027-01-09 FAR age 20 days
    DUE {due}
    {first} PENTA BCG OPV ROTA
    2027-03-06 PENTA OPV ROTA
    2027-04-03 PENTA OPV
    TOO-OLD POLIO-BIRTH
    UNDATED MEASLES RUBELLA YF

    """
}
