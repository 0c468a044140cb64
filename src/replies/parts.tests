// Partial plans: which groups are set aside, the age that the rest are planned for, and when the
// whole child is still referred.
import ../helpers { example_tables, rough_age, tables_with_hexa }
import ../tables { DoseRule, Name, Series, Tables, Vaccine }
import ./phone { ask, with_parts }

test "a smudged date costs only its own group, if the tables say so" {
  request = "CARD 1 KALO 2025-10-20 BCG 2025-10-20 PENTA ? OPV 2025-12-05"
  expect ask(request) == "REFER 1 see a clinician: PENTA has no date\n"
  expect ask(request, with_parts()) == """
    PART 1 2027-01-09 KALO age 446 days
    REFER DTP HEPB HIB see a clinician: PENTA has no date
    DUE MR OPV ROTA YF
    2027-01-15 MR OPV ROTA YF
    2027-02-12 OPV ROTA MR
    TOO-OLD POLIO-BIRTH

    """
}

test "each group in doubt has its own line, and the request may need padding for them" {
  request = "CARD 2 KALO 2025-10-20 YF ? PENTA 2025-12-05 OPV 2025-12-05 OPV 2025-12-30"
  reply = ask(request, with_parts())
  expect reply == """
    PART 2 2027-01-09 KALO age 446 days
    REFER POLIO see a clinician: OPV on 2025-12-30 was too soon after another dose of POLIO
    REFER MEASLES RUBELLA YF see a clinician: YF has no date
    DUE PENTA BCG ROTA
    2027-01-15 PENTA BCG ROTA
    2027-02-12 PENTA ROTA
    TOO-OLD POLIO-BIRTH

    """
  expect ask(request, with_parts(), size: each(0, 89)) == "PAD 2 90\n"
  expect ask(request, with_parts(), size: 90) == reply
}

test "a rough age costs only the groups that it leaves in doubt" {
  expect ask("CARD 3 KALO 1Y", with_parts()) == """
    PART 3 2027-01-09 KALO age 365-729 days
    REFER ROTA see a clinician: ROTA {rough_age}
    DUE PENTA MR BCG OPV YF
    2027-01-15 PENTA MR BCG OPV YF
    2027-02-12 PENTA OPV
    2027-03-12 PENTA OPV
    2027-04-09 MR
    TOO-OLD POLIO-BIRTH

    """
}

test "a group with no way to be finished is set aside, even its finished series" {
  expect ask("CARD 5 KALO 400D DTP 2026-03-01 HIB 2026-03-01 2026-04-01 2026-05-01", with_parts())
      .lines()[..3]
    == [
      "PART 5 2027-01-09 KALO age 400 days",
      "REFER DTP HEPB HIB see a clinician: no way was found to finish DTP",
      "DUE MR BCG OPV ROTA YF",
    ]
}

test "a doubt spreads through a vaccine on the card, even one that isn't offered" {
  (vaccine, referred, due) = each(
    ("HEXA", "POLIO DTP HEPB HIB", "MR BCG ROTA YF"),
    ("PENTA", "POLIO", "PENTA MR BCG ROTA YF"),
  )
  expect ask("CARD 6 KALO 400D {vaccine} 2026-03-01 OPV ?", with_parts(tables_with_hexa()))
      .lines()[1..3]
    == ["REFER {referred} see a clinician: OPV has no date", "DUE {due}"]
}

test "a PART is sent even if the groups that aren't set aside need nothing" {
  expect ask("CARD 7 KALO 400D BCG 2026-01-01 OPV0 ? OPV ? PENTA ? ROTA ? MR ?", with_parts())
    .ends_with("\nREFER MEASLES RUBELLA YF see a clinician: MR has no date\nDUE nothing\n")
}

test "a calendar or an error is the same with partial plans" {
  request = each("CARD 8 RIDGE 40D", "CARD 8 NOWHERE 40D BCG ?", "CARD 8 KALO 40D BCG ? 2027-01-10")
  expect ask(request, with_parts()) == ask(request)
}

test "only the planned series' doses narrow a PART's age" {
  expect ask("CARD 2 KALO 0Y PENTA 2026-01-20 BCG 2026-11-01", with_parts()) == """
    PART 2 2027-01-09 KALO age 69-364 days
    REFER DTP HEPB HIB see a clinician: PENTA on 2026-01-20 was before the minimum age for DTP
    DUE OPV ROTA
    2027-01-15 OPV ROTA
    2027-02-12 OPV ROTA
    2027-03-12 OPV
    2027-07-30 MR YF
    2028-01-28 MR
    TOO-OLD POLIO-BIRTH

    """
}

test "a dose at birth that's listed twice doesn't narrow the age" {
  expect ask("CARD 3 KALO 14M BCG 2025-10-20", with_parts())
    .starts_with("PLAN 3 2027-01-09 KALO age 446-456 days\n")
  expect ask("CARD 3 KALO 14M BCG 2025-10-20 2025-10-20", with_parts()) == """
    PART 3 2027-01-09 KALO age 426-456 days
    REFER BCG see a clinician: BCG on 2025-10-20 was one dose too many of BCG
    DUE PENTA MR OPV ROTA YF
    2027-01-15 PENTA MR OPV ROTA YF
    2027-02-12 PENTA OPV ROTA MR
    2027-03-12 PENTA OPV
    TOO-OLD POLIO-BIRTH

    """
}

test "a date that's referred doesn't make a baby old enough for a dose" {
  // It's a slip for 2026-12-20. POLIO-BIRTH can't be judged for 0 to 364 days.
  expect ask("CARD 1 KALO 0Y PENTA 2026-01-20", with_parts())
    == "REFER 1 see a clinician: PENTA on 2026-01-20 was before the minimum age for DTP\n"
}

test "the whole child is referred if the rest have a calendar only by a date that's set aside" {
  // Without the PENTA's date, the age can't settle POLIO-BIRTH, or whether the OPV counts.
  request = "CARD 4 KALO 0Y PENTA 2026-03-01 {each("", "OPV 2026-06-01")}"
  expect ask(request, with_parts()) == ask(request)
  expect ask(request, with_parts())
    .starts_with("REFER 4 see a clinician: PENTA on 2026-03-01 can't be")
}

test "if every series is in doubt, the whole child is referred" {
  (words, reason) = each(
    ("400D PENTA ? PCV 2026-03-01", "PCV isn't in the tables"),
    ("2025-10-20 BCG 2025-10-19", "BCG on 2025-10-19 was before the minimum age for BCG"),
    ("2025-10-20 OPV ? BCG 2025-10-19", "BCG on 2025-10-19 was before the minimum age for BCG"),
    ("5Y OPV ?", "the child is older than the tables cover"),
    ("260W OPV ?", "the child {rough_age}"),
    ("400D BCG ? OPV0 ? OPV ? PENTA ? ROTA ? MR ?", "BCG has no date"),
    ("400D MR ? BCG ? OPV0 ? OPV ? PENTA ? ROTA ?", "MR has no date"),
  )
  expect ask("CARD 7 KALO {words}", with_parts()) == "REFER 7 see a clinician: {reason}\n"
}

// An age of 0Y leaves each of 98 series in doubt, and not the last. The first `short` of them have
// shorter names.
fn tables_in_doubt(short: Size) -> Tables {
  var series = Map<Name, Series>()
  for n in 0..98 {
    name = "S{n.zero_pad(if n < short { 14 } else { 15 })}"
    series[name] = Series { doses: [DoseRule { min_age_days: 0, max_age_days: 99 }] }
  }

  series["LAST"] = Series { doses: [DoseRule { min_age_days: 0 }] }
  vaccines = series.map((name, _) => Vaccine { name, components: Set.of([name]) })
  Tables { ..example_tables(), series, vaccines }
}

test "a PART that no request could be padded for refers the whole child" {
  tables = tables_in_doubt(short: 13)
  fits = "CARD 12 KALO 0Y"
  expect ask(fits, with_parts(tables), size: 4096).size == 3 * 4096
  expect ask(fits, with_parts(tables), size: 4095) == "PAD 12 4096\n"

  one_byte_over = "CARD 123 KALO 0Y"
  referral = ask(one_byte_over, tables)
  expect referral.starts_with("REFER 123 ")
  expect ask(one_byte_over, with_parts(tables), size: each(400, 4096)) == referral
}
