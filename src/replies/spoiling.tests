// A dose that's allowed is left out, or put off, if it would spoil a series.
import ../helpers { example_tables, rough_age, seven_series_json, tables_in }
import ../tables { Tables }
import ./phone { ask, friday }

// Checks a calendar that finishes DTP with three PENTA and no HIB, and returns the first's date.
fn first_of_three_penta(reply: Str) -> Text {
  expect reply.starts_with("PLAN 1 ") and reply.ends_with("\nTOO-OLD POLIO-BIRTH\n")
  expect not reply.contains("HIB")
  visits = reply.lines().filter(line => line.starts_with("20") and line.contains(" PENTA"))
  expect visits.size == 3
  visits[0][..10]
}

test "a five-week-old with a blank card gets a calendar" {
  expect first_of_three_penta(ask("CARD 1 KALO 35D", today: friday)) == "2027-01-15"

  // Here HEPB can't wait for PENTA.
  tables = Tables { ..example_tables(), max_hold_days: 6 }
  reply = ask("CARD 1 KALO 35D", tables, friday)
  expect reply.contains("\nDUE BCG HEPB\n2027-01-08 BCG HEPB\n")
  expect "2027-02-05" <= first_of_three_penta(reply) <= "2027-02-19"
  _ = first_of_three_penta(ask("CARD 1 TOWN {each(29..42)}D", today: friday))
}

test "a child who has just had HEPB waits for PENTA" {
  reply = ask("CARD 1 KALO 671D HEPB 2027-01-02", today: friday)
  expect reply.contains("\nDUE MR BCG OPV ROTA YF\n2027-01-08 MR BCG OPV ROTA YF\n")
  expect "2027-02-05" <= first_of_three_penta(reply) <= "2027-02-19"
}

test "a dose that would spoil a series isn't due" {
  expect ask("CARD 1 RIDGE 42D BCG 2026-12-14 HEPB 2026-12-14", today: friday) == """
    PLAN 1 2027-01-08 RIDGE age 42 days
    DUE OPV ROTA
    2027-01-12 PENTA OPV ROTA
    2027-02-09 PENTA OPV ROTA
    2027-03-09 PENTA OPV
    2027-09-14 MR YF
    2028-03-14 MR
    TOO-OLD POLIO-BIRTH

    """
}

test "a dose that would spoil a series isn't planned, even if that's after the last clinic day" {
  expect ask("CARD 1 ISLAND 400D HEPB 2027-01-02", today: friday) == """
    PLAN 1 2027-01-08 ISLAND age 400 days
    DUE MR BCG OPV ROTA YF
    2027-01-20 MR BCG OPV ROTA YF
    2027-03-03 PENTA OPV ROTA MR
    TOO-OLD POLIO-BIRTH
    UNDATED POLIO DTP HEPB HIB

    """
}

test "a child who needs HIB by itself gets it" {
  expect ask("CARD 1 KALO 2025-10-20 DTP 2025-12-05 2026-01-05 2026-02-05", today: friday) == """
    PLAN 1 2027-01-08 KALO age 445 days
    DUE MR BCG OPV HEPB HIB ROTA YF
    2027-01-08 MR BCG OPV HEPB HIB ROTA YF
    2027-02-05 OPV HEPB HIB ROTA MR
    2027-03-05 OPV HEPB HIB
    TOO-OLD POLIO-BIRTH

    """
}

test "a calendar that already keeps clear of a spoiling dose isn't planned anew" {
  // Without the hold to 19 February, a HEPB would put PENTA off, and HIB would be allowed first.
  expect ask(
    "CARD 1 KALO 52W DTP 2026-08-09 2026-10-15 MR 2026-12-15 HIB 2026-12-23",
    today: friday,
  ) == """
    PLAN 1 2027-01-08 KALO age 364-370 days
    DUE BCG OPV HEPB ROTA
    2027-01-08 BCG OPV HEPB ROTA
    2027-01-22 HIB YF
    2027-02-19 PENTA OPV ROTA
    2027-03-19 OPV HEPB
    2027-04-09 MR
    TOO-OLD POLIO-BIRTH

    """
}

test "a vaccine is saved for the dose that's too late for any other" {
  reply = ask("CARD 7 KALO {each(1400..=1413)}D", tables_in(seven_series_json))
  expect reply.starts_with("PLAN 7 ") and reply.ends_with(" DTP-IPV\n")
  expect not reply.contains("TOO-OLD") and not reply.contains("UNDATED")
}

test "seven linked series get a calendar until the last day that there is one" {
  tables = tables_in(seven_series_json)
  reply = ask("CARD 8 KALO 1581D", tables)
  expect reply.starts_with("PLAN 8 ")
  expect not reply.contains("TOO-OLD") and not reply.contains("UNDATED")

  // That's the last day of HIB's maximum age.
  visits = reply.lines().filter(line => line.starts_with("20") and line.contains(" PENTA"))
  expect visits[3].starts_with("2027-09-10 ")

  expect ask("CARD 8 KALO 1582D", tables)
    == "REFER 8 see a clinician: no way was found to finish DTP\n"
  expect ask("CARD 8 KALO 4Y", tables) == "REFER 8 see a clinician: DTP {rough_age}\n"
}
