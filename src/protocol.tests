import ./helpers {
  example_tables, example_with, rough_age, rule, seven_series_json, tables_in, tables_of,
  tables_with_hexa, with_max_age,
}
import ./replies/phone { ask, friday, with_grace, with_parts }
import ./tables { DoseRule, Name, Series, Vaccine }

test "a card with a long gap gets a calendar" {
  expect ask("CARD 17 KALO 14M BCG 2025-10-20 PENTA 2025-12-05 OPV 2025-12-05", today: friday)
    == """
      PLAN 17 2027-01-08 KALO age 445-456 days
      DUE PENTA MR OPV ROTA YF
      2027-01-08 PENTA MR OPV ROTA YF
      2027-02-05 PENTA OPV ROTA MR
      TOO-OLD POLIO-BIRTH

      """
}

test "with no clinic today, the calendar starts at the next one" {
  expect ask(
    "CARD 1 ISLAND 2026-10-01 BCG 2026-10-01 OPV0 2026-10-01 ROTA 2026-11-12 2026-12-10",
    today: friday,
  ) == """
    PLAN 1 2027-01-08 ISLAND age 99 days
    DUE PENTA OPV
    2027-01-20 PENTA OPV
    2027-03-03 PENTA OPV
    UNDATED POLIO DTP HEPB HIB MEASLES RUBELLA YF

    """
}

test "a dose that was given today isn't due again" {
  expect ask("CARD 1 KALO 0D BCG 2027-01-08 OPV0 2027-01-08 HEPB 2027-01-08", today: friday)
    .contains("DUE nothing\n")
}

test "case, spacing and the order of the card don't matter" {
  expect ask(" card 1\tkalo 400d opv 2026-06-01\r\nbcg 2026-01-01  opv 2026-03-01\n", today: friday)
    == ask("CARD 1 KALO 400D BCG 2026-01-01 OPV 2026-03-01 2026-06-01", today: friday)
}

test "a dose with no date, or an unknown vaccine, is referred" {
  (words, reason) = each(
    ("BCG", "BCG has no date"),
    ("BCG OPV 2026-06-01", "BCG has no date"),
    ("OPV 2026-06-01 ?", "OPV has no date"),
    ("OPV 2026-06-01 OPV", "OPV has no date"),
    ("PENTA1 2026-06-01", "PENTA1 isn't in the tables"),
    ("OPV 2026-06-01 2026-06-28", "OPV on 2026-06-28 was too soon after another dose of POLIO"),
  )
  expect ask("CARD 5 KALO 400D {words}", today: friday) == "REFER 5 see a clinician: {reason}\n"
}

test "a typo gets an error, and no word is skipped" {
  bad_age = "send an age such as 45D, 6W, 14M or 3Y, or a birth date"
  bad_date = "a word after BCG isn't a vaccine or a date as YYYY-MM-DD"
  (words, reason) = each(
    ("", "unknown village"),
    ("14M", "unknown village"),
    ("KALO", bad_age[..]),
    ("KALO 2027-01-09", bad_age[..]),
    ("KALO 1Y 2M", "the word after the age isn't a vaccine"),
    ("KALO 400D 2026-06-01", "name each vaccine before its dates"),
    ("KALO 400D BCG 2027-01-09", "2027-01-09 is after today"),
    ("KALO 400D BCG 2026-02-29", bad_date[..]),
    ("KALO 400D BCG 2026-02-28 1/6/26", bad_date[..]),
  )
  expect ask("CARD 5 {words}", today: friday) == "ERROR 5 {reason}\n"
}

test "bytes that aren't text are a typo too" {
  expect ask(concat(["CARD 5 KALO 400D BCG 2026-06-01", [0xff]]), today: friday)
    .starts_with("ERROR 5 a word after")
}

test "a tag is 1 to 9 digits" {
  expect ask("CARD 012345678 KALO 0D", today: friday).starts_with("PLAN 012345678 ")
  expect ask("CARD {each("", "AMINA KALO 0D", "0123456789 KALO 0D")}", today: friday)
    == "ERROR - send a tag of 1 to 9 digits after CARD\n"
}

test "a request may have 4096 bytes" {
  expect ask("CARD 5 KALO 0D", today: friday, size: 4096).starts_with("PLAN 5 ")
  expect ask("CARD 5 KALO 0D", today: friday, size: 4097) == "ERROR 5 over 4096 bytes\n"
}

test "a short request is told exactly how far to pad" {
  request = "CARD 5 KALO 0D"
  reply = ask(request, today: friday)
  expect reply.size == 181 and ask(request, today: friday, size: 0) == "PAD 5 61\n"
  expect ask(request, today: friday, size: 60) == "PAD 5 61\n"
  expect ask(request, today: friday, size: 61) == reply
}

test "even the shortest requests have room for that" {
  expect ask("CARD", today: friday, size: 0) == "PAD - 16\n"
  expect ask("CARD 5", today: friday, size: 0) == "PAD 5 8\n"
}

test "any request gets a reply, which is short enough and isn't a request" (rest: [u8]) {
  request = concat([each("CARD ", "CARD 5 KALO ", "CARD 5 KALO 9M OPV "), rest])
  reply = ask(request, today: friday, size: 0)
  expect reply != "no reply" and reply.size <= 3 * request.size
  expect ask(reply, today: friday, size: 0) == "no reply"
}

test "a series that no further clinic days would finish is referred" {
  expect ask(
    "CARD 1 {each("ISLAND 53D HIB 2027-01-06", "KALO 400D HIB 2026-06-01")}",
    today: friday,
  ) == "REFER 1 see a clinician: no way was found to finish DTP\n"
}

// Checks a calendar that finishes DTP with three PENTA and no HIB, and returns the first's date.
fn first_of_three_penta(reply: Str) -> Text {
  expect reply.starts_with("PLAN 1 ") and reply.ends_with("\nTOO-OLD POLIO-BIRTH\n")
  expect not reply.contains("HIB")
  visits = reply.lines().filter(line => line.starts_with("20") and line.contains(" PENTA"))
  expect visits.size == 3
  visits[0][..10]
}

test "a five-week-old with a blank card gets a calendar" {
  expect first_of_three_penta(ask("CARD 1 KALO 35D", today: friday)) == "2027-01-15"

  // Here HEPB can't wait for PENTA.
  tables = Tables { ..example_tables(), max_hold_days: 6 }
  reply = ask("CARD 1 KALO 35D", tables, friday)
  expect reply.contains("\nDUE BCG HEPB\n2027-01-08 BCG HEPB\n")
  expect "2027-02-05" <= first_of_three_penta(reply) <= "2027-02-19"
  _ = first_of_three_penta(ask("CARD 1 TOWN {each(29..42)}D", today: friday))
}

test "a child who has just had HEPB waits for PENTA" {
  reply = ask("CARD 1 KALO 671D HEPB 2027-01-02", today: friday)
  expect reply.contains("\nDUE MR BCG OPV ROTA YF\n2027-01-08 MR BCG OPV ROTA YF\n")
  expect "2027-02-05" <= first_of_three_penta(reply) <= "2027-02-19"
}

test "a dose that would spoil a series isn't due" {
  expect ask("CARD 1 RIDGE 42D BCG 2026-12-14 HEPB 2026-12-14", today: friday) == """
    PLAN 1 2027-01-08 RIDGE age 42 days
    DUE OPV ROTA
    2027-01-12 PENTA OPV ROTA
    2027-02-09 PENTA OPV ROTA
    2027-03-09 PENTA OPV
    2027-09-14 MR YF
    2028-03-14 MR
    TOO-OLD POLIO-BIRTH

    """
}

test "nor is it planned, even if the harm would come after the last clinic day" {
  expect ask("CARD 1 ISLAND 400D HEPB 2027-01-02", today: friday) == """
    PLAN 1 2027-01-08 ISLAND age 400 days
    DUE MR BCG OPV ROTA YF
    2027-01-20 MR BCG OPV ROTA YF
    2027-03-03 PENTA OPV ROTA MR
    TOO-OLD POLIO-BIRTH
    UNDATED POLIO DTP HEPB HIB

    """
}

test "a child who needs HIB by itself gets it" {
  expect ask("CARD 1 KALO 2025-10-20 DTP 2025-12-05 2026-01-05 2026-02-05", today: friday) == """
    PLAN 1 2027-01-08 KALO age 445 days
    DUE MR BCG OPV HEPB HIB ROTA YF
    2027-01-08 MR BCG OPV HEPB HIB ROTA YF
    2027-02-05 OPV HEPB HIB ROTA MR
    2027-03-05 OPV HEPB HIB
    TOO-OLD POLIO-BIRTH

    """
}

test "a calendar that already keeps clear of a spoiling dose isn't planned anew" {
  // Without the hold to 19 February, a HEPB would put PENTA off, and HIB would be allowed first.
  expect ask(
    "CARD 1 KALO 52W DTP 2026-08-09 2026-10-15 MR 2026-12-15 HIB 2026-12-23",
    today: friday,
  ) == """
    PLAN 1 2027-01-08 KALO age 364-370 days
    DUE BCG OPV HEPB ROTA
    2027-01-08 BCG OPV HEPB ROTA
    2027-01-22 HIB YF
    2027-02-19 PENTA OPV ROTA
    2027-03-19 OPV HEPB
    2027-04-09 MR
    TOO-OLD POLIO-BIRTH

    """
}

test "a dose isn't held if the soonest calendar has as few visits" {
  // Holding OPV until 12 February would also keep clear of the HIB, with as many visits as these.
  expect ask("CARD 1 TOWN 1402D DTP 2025-03-13 2025-05-19 HIB 2026-12-18", today: friday) == """
    PLAN 1 2027-01-08 TOWN age 1402 days
    DUE MR BCG OPV HEPB YF
    2027-01-08 MR BCG OPV HEPB YF
    2027-01-15 HIB
    2027-02-05 OPV HEPB MR
    2027-03-05 PENTA OPV
    TOO-OLD POLIO-BIRTH ROTA

    """
}

test "of two reasons to refer, the one that comes up by the last clinic day is given" {
  expect ask("CARD 1 ISLAND 23M HIB 2027-01-06", today: friday).contains("ROTA {rough_age}")
  expect ask("CARD 1 KALO 23M HIB 2027-01-06", today: friday)
    .contains("no way was found to finish DTP")
}

test "a dose isn't due if a visit's combined vaccine would repeat it too soon" {
  expect ask("CARD 1 RIDGE 40D") == """
    PLAN 1 2027-01-09 RIDGE age 40 days
    DUE BCG
    2027-01-12 PENTA BCG OPV ROTA
    2027-02-09 PENTA OPV ROTA
    2027-03-09 PENTA OPV
    2027-09-14 MR YF
    2028-03-14 MR
    TOO-OLD POLIO-BIRTH

    """
  expect ask("CARD 3 ISLAND 64D DTP 2026-12-18") == """
    PLAN 3 2027-01-09 ISLAND age 64 days
    DUE BCG OPV ROTA
    2027-01-20 PENTA BCG OPV ROTA
    2027-03-03 PENTA OPV ROTA
    TOO-OLD POLIO-BIRTH
    UNDATED POLIO HEPB HIB MEASLES RUBELLA YF

    """
}

test "nor if a visit has a vaccine that's kept apart from it" {
  expect ask("CARD 2 RIDGE 448D MR 2026-08-01") == """
    PLAN 2 2027-01-09 RIDGE age 448 days
    DUE PENTA BCG OPV ROTA
    2027-01-12 PENTA BCG OPV ROTA YF MR
    2027-02-09 PENTA OPV ROTA
    2027-03-09 PENTA OPV
    TOO-OLD POLIO-BIRTH

    """
}

test "two spaced vaccines are both due if both are then crossed off" {
  expect ask("CARD 4 RIDGE 300D").contains("\nDUE PENTA MR BCG OPV ROTA YF\n")
}

test "a vaccine that's in no visit can be due" {
  reply = ask("CARD 5 ISLAND 14D")
  expect reply.contains("\nDUE BCG OPV0 HEPB\n") and reply.contains("\nTOO-OLD POLIO-BIRTH\n")
}

test "a dose is due if the visit comes exactly its interval later, but not a day sooner" {
  (first, due) = each(("2027-02-06", "BCG HEPB"), ("2027-02-05", "BCG"))
  far = `"FAR": { "dates": ["` + first + `", "2027-03-06", "2027-04-03"] }, "TOWN"`
  expect ask("CARD 6 FAR 20D", example_with(`"TOWN"`, far)) == """
    PLAN 6 2027-01-09 FAR age 20 days
    DUE {due}
    {first} PENTA BCG OPV ROTA
    2027-03-06 PENTA OPV ROTA
    2027-04-03 PENTA OPV
    TOO-OLD POLIO-BIRTH
    UNDATED MEASLES RUBELLA YF

    """
}

test "a village whose days aren't fixed yet has doses due, and no visits" {
  expect ask("CARD 7 NEW 100D", example_with(`"TOWN"`, `"NEW": {}, "TOWN"`)) == """
    PLAN 7 2027-01-09 NEW age 100 days
    DUE PENTA BCG OPV ROTA
    TOO-OLD POLIO-BIRTH
    UNDATED BCG POLIO DTP HEPB HIB ROTA MEASLES RUBELLA YF

    """
}

test "a lone HEPB waits for PENTA, if that saves a visit" {
  expect ask("CARD 3 KALO 35D") == """
    PLAN 3 2027-01-09 KALO age 35 days
    DUE BCG
    2027-01-15 BCG
    2027-01-22 PENTA OPV ROTA
    2027-02-19 PENTA OPV ROTA
    2027-03-19 PENTA OPV
    2027-09-03 MR YF
    2028-03-03 MR
    TOO-OLD POLIO-BIRTH

    """
  (village, ages) = each(("KALO", [29, 35]), ("TOWN", [29, 39]))
  expect not ask("CARD 3 {village} {each(ages[0]..=ages[1])}D").contains("HEPB")
}

test "even if that leaves nothing for the next clinic" {
  expect ask("CARD 4 TOWN 35D BCG 2026-12-05") == """
    PLAN 4 2027-01-09 TOWN age 35 days
    DUE nothing
    2027-01-18 PENTA OPV ROTA
    2027-02-15 PENTA OPV ROTA
    2027-03-15 PENTA OPV
    2027-09-01 MR YF
    2028-02-28 MR
    TOO-OLD POLIO-BIRTH

    """
}

test "but not if there are as many visits either way, or the wait is too long" {
  expect ask("CARD 5 TOWN 27D").contains("\nDUE BCG HEPB\n2027-01-11 BCG HEPB\n")

  (max_hold_days, first) = each((6, "BCG HEPB"), (7, "BCG"))
  expect ask("CARD 5 KALO 35D", Tables { ..example_tables(), max_hold_days })
    .contains("\nDUE {first}\n2027-01-15 {first}\n")
}

test "a vaccine is saved for the dose that's too late for any other" {
  reply = ask("CARD 7 KALO {each(1400..=1413)}D", tables_in(seven_series_json))
  expect reply.starts_with("PLAN 7 ") and reply.ends_with(" DTP-IPV\n")
  expect not reply.contains("TOO-OLD") and not reply.contains("UNDATED")
}

const three_spaced_json: [u8] = embed "../test/tables/three_spaced.json"

test "a hold doesn't put off all that's left until after the last clinic day" {
  request = "CARD 6 ISLAND {each("100D", "2026-10-01")}"
  expect ask(request, tables_in(three_spaced_json)) == """
    PLAN 6 2027-01-09 ISLAND age 100 days
    DUE nothing
    2027-02-02 A B C
    2027-03-16 A
    UNDATED B C

    """
}

test "a smudged date costs only its own group, if the tables say so" {
  request = "CARD 1 KALO 2025-10-20 BCG 2025-10-20 PENTA ? OPV 2025-12-05"
  expect ask(request) == "REFER 1 see a clinician: PENTA has no date\n"
  expect ask(request, with_parts()) == """
    PART 1 2027-01-09 KALO age 446 days
    REFER DTP HEPB HIB see a clinician: PENTA has no date
    DUE MR OPV ROTA YF
    2027-01-15 MR OPV ROTA YF
    2027-02-12 OPV ROTA MR
    TOO-OLD POLIO-BIRTH

    """
}

test "each group in doubt has its own line, and the request may need padding for them" {
  request = "CARD 2 KALO 2025-10-20 YF ? PENTA 2025-12-05 OPV 2025-12-05 OPV 2025-12-30"
  reply = ask(request, with_parts())
  expect reply == """
    PART 2 2027-01-09 KALO age 446 days
    REFER POLIO see a clinician: OPV on 2025-12-30 was too soon after another dose of POLIO
    REFER MEASLES RUBELLA YF see a clinician: YF has no date
    DUE PENTA BCG ROTA
    2027-01-15 PENTA BCG ROTA
    2027-02-12 PENTA ROTA
    TOO-OLD POLIO-BIRTH

    """
  expect ask(request, with_parts(), size: each(0, 89)) == "PAD 2 90\n"
  expect ask(request, with_parts(), size: 90) == reply
}

test "a rough age costs only the groups that it leaves in doubt" {
  expect ask("CARD 3 KALO 1Y", with_parts()) == """
    PART 3 2027-01-09 KALO age 365-729 days
    REFER ROTA see a clinician: ROTA {rough_age}
    DUE PENTA MR BCG OPV YF
    2027-01-15 PENTA MR BCG OPV YF
    2027-02-12 PENTA OPV
    2027-03-12 PENTA OPV
    2027-04-09 MR
    TOO-OLD POLIO-BIRTH

    """
}

test "the whole child is referred if the rest have a calendar only by a date that's set aside" {
  // Without the PENTA's date, the age can't settle POLIO-BIRTH, or whether the OPV counts.
  request = "CARD 4 KALO 0Y PENTA 2026-03-01 {each("", "OPV 2026-06-01")}"
  expect ask(request, with_parts()) == ask(request)
  expect ask(request, with_parts())
    .starts_with("REFER 4 see a clinician: PENTA on 2026-03-01 can't be")
}

test "a referral asks for the birth date if some birthday would get a calendar" {
  tables = with_max_age("HIB", 730)
  expect ask("CARD 8 TOWN 2025-03-09", tables).starts_with("PLAN 8 ")
  expect ask("CARD 8 TOWN 22M", tables) == "REFER 8 see a clinician: DTP {rough_age}\n"
  expect ask("CARD 8 TOWN 22M", with_parts(tables)).lines()[1]
    == "REFER DTP HEPB HIB see a clinician: DTP {rough_age}"
}

test "it asks even if every birthday would" {
  series: Map<Name, Series> = Map.of_pairs([
    ("A", Series { doses: [DoseRule { min_age_days: 100 }] }),
    ("B", Series { doses: [DoseRule { min_age_days: 0, max_age_days: 103 }] }),
  ])
  vaccines: List<Vaccine> = [Vaccine { name: "AB", components: Set.of(["A", "B"]) }]
  tables = Tables {
    ..example_with(`"thu", "fri"]`, `"thu", "fri", "sat", "sun"]`),
    series,
    vaccines,
  }

  expect ask("CARD 8 TOWN {each(91..=97)}D", tables).starts_with("PLAN 8 ")
  expect ask("CARD 8 TOWN 13W", tables) == "REFER 8 see a clinician: A {rough_age}\n"
}

test "but not if none would" {
  tables = with_max_age("HIB", 730)
  expect ask("CARD 8 TOWN 23M", tables)
    == "REFER 8 see a clinician: no way was found to finish DTP\n"
  expect ask("CARD 8 TOWN 23M", with_parts(tables)).lines()[1]
    == "REFER DTP HEPB HIB see a clinician: no way was found to finish DTP"
}

test "a date that's referred doesn't make a baby old enough for a dose" {
  // It's a slip for 2026-12-20. POLIO-BIRTH can't be judged for 0 to 364 days.
  expect ask("CARD 1 KALO 0Y PENTA 2026-01-20", with_parts())
    == "REFER 1 see a clinician: PENTA on 2026-01-20 was before the minimum age for DTP\n"
}

test "only the planned series' doses narrow a PART's age" {
  expect ask("CARD 2 KALO 0Y PENTA 2026-01-20 BCG 2026-11-01", with_parts()) == """
    PART 2 2027-01-09 KALO age 69-364 days
    REFER DTP HEPB HIB see a clinician: PENTA on 2026-01-20 was before the minimum age for DTP
    DUE OPV ROTA
    2027-01-15 OPV ROTA
    2027-02-12 OPV ROTA
    2027-03-12 OPV
    2027-07-30 MR YF
    2028-01-28 MR
    TOO-OLD POLIO-BIRTH

    """
}

test "a group with no way to be finished is set aside, even its finished series" {
  expect ask("CARD 5 KALO 400D DTP 2026-03-01 HIB 2026-03-01 2026-04-01 2026-05-01", with_parts())
      .lines()[..3]
    == [
      "PART 5 2027-01-09 KALO age 400 days",
      "REFER DTP HEPB HIB see a clinician: no way was found to finish DTP",
      "DUE MR BCG OPV ROTA YF",
    ]
}

test "a doubt spreads through a vaccine on the card, even one that isn't offered" {
  (vaccine, referred, due) = each(
    ("HEXA", "POLIO DTP HEPB HIB", "MR BCG ROTA YF"),
    ("PENTA", "POLIO", "PENTA MR BCG ROTA YF"),
  )
  expect ask("CARD 6 KALO 400D {vaccine} 2026-03-01 OPV ?", with_parts(tables_with_hexa()))
      .lines()[1..3]
    == ["REFER {referred} see a clinician: OPV has no date", "DUE {due}"]
}

test "if every series is in doubt, the whole child is referred" {
  (words, reason) = each(
    ("400D PENTA ? PCV 2026-03-01", "PCV isn't in the tables"),
    ("2025-10-20 BCG 2025-10-19", "BCG on 2025-10-19 was before the minimum age for BCG"),
    ("2025-10-20 OPV ? BCG 2025-10-19", "BCG on 2025-10-19 was before the minimum age for BCG"),
    ("5Y OPV ?", "the child is older than the tables cover"),
    ("260W OPV ?", "the child {rough_age}"),
    ("400D BCG ? OPV0 ? OPV ? PENTA ? ROTA ? MR ?", "BCG has no date"),
    ("400D MR ? BCG ? OPV0 ? OPV ? PENTA ? ROTA ?", "MR has no date"),
  )
  expect ask("CARD 7 KALO {words}", with_parts()) == "REFER 7 see a clinician: {reason}\n"
}

test "it's a PART even if the other groups need nothing" {
  expect ask("CARD 7 KALO 400D BCG 2026-01-01 OPV0 ? OPV ? PENTA ? ROTA ? MR ?", with_parts())
    .ends_with("\nREFER MEASLES RUBELLA YF see a clinician: MR has no date\nDUE nothing\n")
}

test "a calendar or an error is the same with partial plans" {
  request = each("CARD 8 RIDGE 40D", "CARD 8 NOWHERE 40D BCG ?", "CARD 8 KALO 40D BCG ? 2027-01-10")
  expect ask(request, with_parts()) == ask(request)
}

// An age of 0Y leaves each of 98 series in doubt, and not the last. The first `short` of them have
// shorter names.
fn tables_in_doubt(short: Size) -> Tables {
  var series = Map<Name, Series>()
  for n in 0..98 {
    name = "S{n.zero_pad(if n < short { 14 } else { 15 })}"
    series[name] = Series { doses: [DoseRule { min_age_days: 0, max_age_days: 99 }] }
  }

  series["LAST"] = Series { doses: [DoseRule { min_age_days: 0 }] }
  vaccines = series.map((name, _) => Vaccine { name, components: Set.of([name]) })
  Tables { ..example_tables(), series, vaccines }
}

test "a PART that no request could be padded for refers the whole child" {
  tables = tables_in_doubt(short: 13)
  fits = "CARD 12 KALO 0Y"
  expect ask(fits, with_parts(tables), size: 4096).size == 3 * 4096
  expect ask(fits, with_parts(tables), size: 4095) == "PAD 12 4096\n"

  one_byte_over = "CARD 123 KALO 0Y"
  referral = ask(one_byte_over, tables)
  expect referral.starts_with("REFER 123 ")
  expect ask(one_byte_over, with_parts(tables), size: each(400, 4096)) == referral
}

test "doses at 38 days count if there are four days' grace" {
  request = "CARD 1 KALO 2025-10-01 BCG 2025-10-01 PENTA 2025-11-08 OPV 2025-11-08 ROTA 2025-11-08"
  expect ask(request, with_grace(4)) == """
    PLAN 1 2027-01-09 KALO age 465 days
    DUE PENTA MR OPV ROTA YF
    2027-01-15 PENTA MR OPV ROTA YF
    2027-02-12 PENTA OPV MR
    TOO-OLD POLIO-BIRTH

    """
  referral = "REFER 1 see a clinician: PENTA on 2025-11-08 was before the minimum age for DTP\n"
  expect ask(request, with_grace(each(3, 0))) == referral and ask(request) == referral
}

test "so do doses that are 24 days apart, but not 23" {
  expect ask("CARD 2 KALO 2025-10-01 OPV 2026-11-24 2026-12-18", with_grace(4)) == """
    PLAN 2 2027-01-09 KALO age 465 days
    DUE PENTA MR BCG ROTA YF
    2027-01-15 PENTA MR BCG OPV ROTA YF
    2027-02-12 PENTA ROTA MR
    2027-03-12 PENTA
    TOO-OLD POLIO-BIRTH

    """
  expect ask("CARD 2 KALO 2025-10-01 OPV 2026-11-25 2026-12-18", with_grace(4))
    == "REFER 2 see a clinician: OPV on 2026-12-18 was too soon after another dose of POLIO\n"
}

test "a dose may be short of both its age and its interval, but graces don't add up" {
  request = "CARD 3 KALO 2025-10-01 PENTA 2025-11-12 2025-12-06"
  reply = ask("{request} 2026-01-03", with_grace(4))
  expect reply.starts_with("PLAN 3 ") and reply.contains("\nDUE MR BCG OPV ROTA YF\n")
  expect not reply.contains("PENTA")
  expect ask("{request} 2025-12-30", with_grace(4))
    == "REFER 3 see a clinician: PENTA on 2025-12-30 was before the minimum age for DTP\n"
}

test "there's no grace for spacing, for a maximum age or before birth" {
  (words, reason) = each(
    (
      "MR 2026-08-01 YF 2026-08-28",
      "YF on 2026-08-28 was too soon after a vaccine that's kept apart from YF",
    ),
    ("OPV0 2025-10-16", "OPV0 on 2025-10-16 was after the maximum age for POLIO-BIRTH"),
    ("BCG 2025-09-30", "BCG on 2025-09-30 was before the minimum age for BCG"),
  )
  expect ask("CARD 4 KALO 2025-10-01 {words}", with_grace(4))
    == "REFER 4 see a clinician: {reason}\n"
}

test "nor for the tables' own maximum age" {
  expect ask("CARD 4 KALO 1826D", with_grace(4))
    == "REFER 4 see a clinician: the child is older than the tables cover\n"
}

test "two doses on one day are referred, even if the grace is as long as their interval" {
  short = example_with(`"min_interval_days": 28`, `"min_interval_days": 4`)
  tables = Tables { ..short, grace_days: each(4, 7) }
  request = "CARD 4 KALO 2025-10-01 OPV 2026-06-01"
  expect ask("{request} 2026-06-02", tables).starts_with("PLAN 4 ")
  expect ask("{request} 2026-06-01", tables)
    == "REFER 4 see a clinician: OPV on 2026-06-01 was too soon after another dose of POLIO\n"
}

test "with a rough age, a dose has to be within the grace for every birthday" {
  reply = ask("CARD 5 KALO 66W OPV 2025-11-11", with_grace(4))
  expect reply.starts_with("PLAN 5 ") and reply.contains("\nDUE PENTA MR BCG OPV ROTA YF\n")

  (given, fault) = each(
    ("2025-11-10", rough_age),
    ("2025-11-05", rough_age),
    ("2025-11-04", "was before the minimum age for POLIO"),
  )
  expect ask("CARD 5 KALO 66W OPV {given}", with_grace(4))
    == "REFER 5 see a clinician: OPV on {given} {fault}\n"
}

test "a dose within the grace puts no group in doubt" {
  expect ask("CARD 6 KALO 2025-10-01 MR 2026-06-25 OPV 2025-11-07", with_parts(with_grace(4)))
    == """
      PART 6 2027-01-09 KALO age 465 days
      REFER POLIO see a clinician: OPV on 2025-11-07 was before the minimum age for POLIO
      DUE PENTA BCG ROTA YF MR
      2027-01-15 PENTA BCG ROTA YF MR
      2027-02-12 PENTA ROTA
      2027-03-12 PENTA
      TOO-OLD POLIO-BIRTH

      """
}

test "no dose is due or planned early, however much grace there is" {
  request = each(
    "CARD 7 KALO 39D",                  // Today is three days short of PENTA's minimum age.
    "CARD 7 KALO 35D",                  // The next clinic is one day short of it.
    "CARD 7 KALO 400D OPV 2026-12-13",  // Today is one day short of OPV's interval.
    "CARD 7 KALO 400D OPV 2026-12-19",  // So is the next clinic.
  )
  reply = ask(request)
  expect reply.starts_with("PLAN 7 ") and ask(request, with_grace(7)) == reply
}

test "a vaccine waits for a combined one inside a PART too" {
  expect ask("CARD 1 KALO 35D BCG ?", with_parts()) == """
    PART 1 2027-01-09 KALO age 35 days
    REFER BCG see a clinician: BCG has no date
    DUE nothing
    2027-01-22 PENTA OPV ROTA
    2027-02-19 PENTA OPV ROTA
    2027-03-19 PENTA OPV
    2027-09-03 MR YF
    2028-03-03 MR
    TOO-OLD POLIO-BIRTH

    """
}

test "with a rough age, HEPB waits for the PENTA that suits the latest birthday" {
  expect ask("CARD 2 TOWN 1M") == """
    PLAN 2 2027-01-09 TOWN age 31-60 days
    DUE BCG
    2027-01-11 BCG
    2027-01-20 PENTA OPV ROTA
    2027-02-17 PENTA OPV ROTA
    2027-03-17 PENTA OPV
    2027-09-06 MR YF
    2028-03-03 MR
    TOO-OLD POLIO-BIRTH

    """
}

test "a dose at birth that's listed twice doesn't narrow the age" {
  expect ask("CARD 3 KALO 14M BCG 2025-10-20", with_parts())
    .starts_with("PLAN 3 2027-01-09 KALO age 446-456 days\n")
  expect ask("CARD 3 KALO 14M BCG 2025-10-20 2025-10-20", with_parts()) == """
    PART 3 2027-01-09 KALO age 426-456 days
    REFER BCG see a clinician: BCG on 2025-10-20 was one dose too many of BCG
    DUE PENTA MR OPV ROTA YF
    2027-01-15 PENTA MR OPV ROTA YF
    2027-02-12 PENTA OPV ROTA MR
    2027-03-12 PENTA OPV
    TOO-OLD POLIO-BIRTH

    """
}

test "a closed clinic moves a visit" {
  // The child is 270 days old on 24 March, and KALO is closed on the 26th.
  three = "2026-08-08 2026-09-05 2026-10-03"
  doses = "BCG 2026-06-27 OPV0 2026-06-27 PENTA {three} OPV {three} ROTA 2026-08-08 2026-09-05"
  expect ask("CARD 4 KALO 2026-06-27 {doses}") == """
    PLAN 4 2027-01-09 KALO age 196 days
    DUE nothing
    2027-04-02 MR YF
    2027-09-24 MR

    """
}

test "visits run past the tables' own maximum age" {
  expect ask("CARD 5 KALO 1825D") == """
    PLAN 5 2027-01-09 KALO age 1825 days
    DUE PENTA MR BCG OPV YF
    2027-01-15 PENTA MR BCG OPV YF
    2027-02-12 PENTA OPV MR
    2027-03-12 PENTA OPV
    TOO-OLD POLIO-BIRTH ROTA

    """
}

test "a dose that was given early today counts, and the next keeps its full minimum age" {
  expect ask("CARD 6 KALO 39D PENTA 2027-01-09", with_grace(4)) == """
    PLAN 6 2027-01-09 KALO age 39 days
    DUE BCG
    2027-01-15 BCG OPV ROTA
    2027-02-12 PENTA OPV ROTA
    2027-03-12 PENTA OPV
    2027-09-03 MR YF
    2028-02-25 MR
    TOO-OLD POLIO-BIRTH

    """
}

test "a wait doesn't override the order of preference on the combined vaccine's day" {
  (early, late) = ([rule(0)], [rule(5)])
  series: List<(Name, List<DoseRule>)> = [("A", early), ("B", late), ("C", late), ("D", late)]
  heading = "PLAN 7 2027-01-09 TOWN age 0 days"
  expect ask("CARD 7 TOWN 0D", tables_of(series, ["AB", "A", "C", "D"]))
    == "{heading}\nDUE nothing\n2027-01-14 AB C D\n"

  // BCD fills more needs than AB.
  expect ask("CARD 7 TOWN 0D", tables_of(series, ["AB", "A", "C", "D", "BCD"]))
    == "{heading}\nDUE A\n2027-01-11 A\n2027-01-14 BCD\n"
}

test "seven linked series get a calendar until the last day that there is one" {
  tables = tables_in(seven_series_json)
  reply = ask("CARD 8 KALO 1581D", tables)
  expect reply.starts_with("PLAN 8 ")
  expect not reply.contains("TOO-OLD") and not reply.contains("UNDATED")

  // That's the last day of HIB's maximum age.
  visits = reply.lines().filter(line => line.starts_with("20") and line.contains(" PENTA"))
  expect visits[3].starts_with("2027-09-10 ")

  expect ask("CARD 8 KALO 1582D", tables)
    == "REFER 8 see a clinician: no way was found to finish DTP\n"
  expect ask("CARD 8 KALO 4Y", tables) == "REFER 8 see a clinician: DTP {rough_age}\n"
}
