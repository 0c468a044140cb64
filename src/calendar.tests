import random
import time { Date }
import ./age { Birth }
import ./card
import ./clinic { Timetable }
import ./helpers { example_tables, example_with, rough_age, rule, tables_of, with_max_age }
import ./tables { Days, DoseRule, Tables, Vaccine }

const every_day: Village =
  Village(Timetable { weekdays: [:mon, :tue, :wed, :thu, :fri, :sat, :sun] })

fn on_days(days: [DayNumber]) -> Village {
  Village(Timetable { dates: days.map(day => Date.from_day_number(day)) })
}

fn names(doses: [Dose]) -> Text { doses.map(dose => dose.vaccine.name).join(" ") }

// Shows the calendar as "due today | day: vaccines | …". By default, a day is an age too.
fn shown(
  today: DayNumber,
  doses: [(Str, DayNumber)] = [],
  village: Village = every_day,
  tables: Tables = example_tables(),
  birth: Birth = Birth.on(0),
) -> Text {
  entries = doses.map(((vaccine, day)) => card.Entry { vaccine, day })
  calendar = make(card.read(tables, birth, entries, today), village, today) catch e {
    return e.explanation()
  }

  var parts: List<Text> = [names(calendar.due_today)]
  for visit in calendar.doses.chunks_by(dose => dose.day) {
    parts.push("{visit[0].day}: {names(visit)}")
  }

  for series in calendar.too_old { parts.push("too old {series}") }
  for series in calendar.undated { parts.push("undated {series}") }
  parts.join(" | ")
}

test "a newborn gets the routine schedule" {
  expect shown(0)
    == "BCG OPV0 HEPB | 0: BCG OPV0 HEPB | 42: PENTA OPV ROTA | 70: PENTA OPV ROTA | "
      + "98: PENTA OPV | 270: MR YF | 450: MR"
}

test "a child with a long gap goes on from where the card stops" {
  expect shown(500, [("BCG", 0), ("OPV0", 0), ("PENTA", 45), ("OPV", 45), ("ROTA", 45)])
    == "PENTA MR OPV ROTA YF | 500: PENTA MR OPV ROTA YF | 528: PENTA OPV MR"
}

const early_doses: List<(Str, DayNumber)> = [
  ("BCG", 0),
  ("OPV0", 0),
  ("OPV", 42),
  ("OPV", 70),
  ("OPV", 98),
  ("ROTA", 42),
  ("ROTA", 70),
]

const penta_doses: List<(Str, DayNumber)> = [("PENTA", 42), ("PENTA", 70), ("PENTA", 98)]
const later_doses: List<(Str, DayNumber)> = [("MR", 270), ("YF", 270), ("MR", 450)]

test "a full card leaves nothing to do" {
  expect shown(500, early_doses + penta_doses + later_doses) == ""
}

test "single vaccines finish what a combined one would overdo" {
  expect shown(500, early_doses + later_doses + [("DTP", 42), ("DTP", 70)])
    == "PENTA | 500: PENTA | 528: HEPB HIB | 556: HEPB HIB"
}

test "a spaced vaccine can still be given on the same day, and after that it waits" {
  doses = early_doses + penta_doses + [("MR", 300)]
  expect shown(300, doses) == "YF | 300: YF | 450: MR"
  expect shown(301, doses) == " | 328: YF | 450: MR"
}

test "what's due today waits for a clinic, and intervals count from there" {
  expect shown(500, early_doses + later_doses, on_days([499, 510, 537, 538, 565, 570]))
    == "PENTA | 510: PENTA | 538: PENTA | 570: PENTA"
}

test "a series that the child is too old for is named" {
  doses = [("BCG", 0), ("OPV", 42), ("OPV", 70), ("OPV", 98)] + penta_doses + later_doses
  expect shown(702, doses) == "ROTA | 702: ROTA | 730: ROTA | too old POLIO-BIRTH"
  expect shown(703, doses) == "ROTA | 703: ROTA | too old POLIO-BIRTH | too old ROTA"
  expect shown(730, doses, on_days([731])) == "ROTA | too old POLIO-BIRTH | too old ROTA"
}

test "a series that goes on after the last clinic day is named as undated" {
  expect shown(300, early_doses + penta_doses, on_days([310]))
    == "MR YF | 310: MR YF | undated MEASLES"
  expect shown(300, early_doses + penta_doses, on_days([]))
    == "MR YF | undated MEASLES | undated RUBELLA | undated YF"
}

test "a rough age waits for its latest birthday, and can't decide a maximum age" {
  month = Birth { earliest: -30, latest: 0 }
  expect shown(260, early_doses[2..] + penta_doses, birth: month)
    == "BCG | 260: BCG | 270: MR YF | 450: MR | too old POLIO-BIRTH"
  expect shown(10, birth: month) == "POLIO-BIRTH {rough_age}"
}

test "a series that no vaccine can finish is referred" {
  tables = example_with(`["HIB"] }`, `["HIB"], "card_only": true }`)
  expect shown(500, [("DTP", 42)], tables: tables) == "no way was found to finish HIB"
}

test "a series that another vaccine would hold up for too long is referred" {
  tables = example_with(`270 }], "min_days_after"`, `270, "max_age_days": 310 }], "min_days_after"`)
  expect shown(301, [("MR", 300)], tables: tables) == "no way was found to finish YF"
}

fn holding(days: Int) -> Tables {
  example_with(`"max_hold_days": 14`, `"max_hold_days": ` + "{days}")
}

test "a dose waits to share a visit, but no longer than the tables allow" {
  doses = early_doses + [("PENTA", 42), ("PENTA", 228)]
  expect shown(250, doses, tables: holding(14)) == " | 270: PENTA MR YF | 450: MR"
  expect shown(250, doses, tables: holding(13)) == " | 256: PENTA | 270: MR YF | 450: MR"
}

test "a dose that's due at the next clinic never waits" {
  expect shown(269, early_doses + penta_doses[..2]) == "PENTA | 269: PENTA | 270: MR YF | 450: MR"
}

test "two series that are out of step fall into step" {
  doses = early_doses[..2] + early_doses[5..] + [("OPV", 100), ("PENTA", 105)]
  expect shown(110, doses) == " | 133: PENTA OPV | 161: PENTA OPV | 270: MR YF | 450: MR"
}

test "a dose doesn't wait past its maximum age" {
  doses = early_doses[..5] + later_doses + [("PENTA", 42)]
  expect shown(710, doses + [("ROTA", 700), ("PENTA", 702)]) == " | 730: PENTA ROTA"
  expect shown(710, doses + [("ROTA", 700), ("PENTA", 703)]) == " | 728: ROTA | 731: PENTA"
}

test "a dose doesn't wait if that would delay a later one too much, or leave it no clinic" {
  doses = early_doses[..2]
    + early_doses[5..]
    + later_doses
    + [("OPV", 472), ("PENTA", 42), ("PENTA", 480)]
  expect shown(490, doses, on_days([490, 500, 508, 528, 542])) == " | 508: PENTA OPV | 542: OPV"
  expect shown(490, doses, on_days([490, 500, 508, 528, 543]))
    == " | 500: OPV | 508: PENTA | 528: OPV"
  expect shown(490, doses, on_days([490, 500, 508, 528])) == " | 500: OPV | 508: PENTA | 528: OPV"
}

// In the example, DTP comes only in PENTA, and there can't be a fourth HIB. Nothing else can keep
// a series from being finished.
fn can_finish_dtp(doses: [Dose]) -> Bool {
  doses.count(dose => dose.vaccine.components.has("HIB"))
    <= doses.count(dose => dose.vaccine.components.has("DTP"))
}

test "with the example's vaccines in any order, a calendar is found and kept if there is one" (
  seed: u64,
) {
  var rng = random.new(seed), tables = example_tables()
  rng.shuffle(edit tables.vaccines)
  today = helpers.day("2027-01-08")
  for _ in 0..10 {
    days_old = rng.below(if rng.below(2) == 0 { 150 } else { 800 })
    var history = Record(tables, Birth.on(today - days_old))
    for day in (today - min(days_old, 90))..=today {
      vaccine = tables.vaccines.get(rng.below(150)) else continue
      _ = history.add(Dose { vaccine, day })
    }

    for _, village in tables.villages {
      calendar = make(history, village, today) catch e {
        expect e == :series_unfinished("DTP") and not can_finish_dtp(history.doses)
        continue
      }

      for proposed in [calendar.due_today, calendar.doses] {
        for given in 0..=proposed.size { expect can_finish_dtp(history.doses + proposed[..given]) }
      }
    }
  }
}

test "two vaccines wait for one combined vaccine, if either would put it off" {
  two = [rule(0), rule(0, 28)]
  tables =
    tables_of([("A", two), ("B", two), ("C", [rule(5), rule(0, 28)])], ["ABC", "A", "B", "C"])
  expect shown(0, tables: tables) == " | 5: ABC | 33: ABC"
}

test "two waits may save a visit only together, and one that saves none isn't made" {
  (early, late) = ([rule(0)], [rule(5)])
  pairs: List<(Name, List<DoseRule>)> = [("A", early), ("B", late), ("C", early), ("D", late)]
  vaccines: List<Name> = ["AB", "CD", "A", "B", "C", "D"]
  expect shown(0, tables: tables_of(pairs, vaccines)) == " | 5: AB CD"
  expect shown(0, tables: tables_of(pairs + [("E", early)], vaccines + ["E"]))
    == "A C E | 0: A C E | 5: B D"
}

test "a vaccine doesn't wait for a combined one that it wouldn't put off" {
  (interval, calendar) = each((5, "A | 0: A | 5: AB | 10: AB"), (6, " | 5: AB | 11: AB"))
  var tables =
    tables_of([("A", [rule(0), rule(0, interval)]), ("B", [rule(5), rule(0, 5)])], ["AB", "A"])
  if edit tables.series.get("A") is some(series) { series.extra = rule(0, interval) }
  expect shown(0, tables: tables) == calendar
}

test "a dose isn't due if the child would be referred once it's on the card" {
  // With B on day 16, A is too old after its first dose. With B today, A's second dose would be
  // in time on day 26, but would have to wait for B.
  tables = tables_of(
    [("A", [rule(22), rule(0, 2, 28)]), ("B", [rule(0), rule(0, 11)]), ("C", [rule(30)])],
    ["AB", "B", "C", "BC"],
  )
  village = on_days([16, 23, 26, 32])
  expect shown(12, [("B", 12)], village, tables) == "no way was found to finish A"
  expect shown(12, [], village, tables) == " | 16: B | 32: AB C | too old A"
}

test "a rough age isn't too old if an earlier clinic suits some of its birthdays" {
  // A child who was born on day -3 could have A on day 24, and one born on day 0 never could.
  tables = tables_of([("A", [rule(27, 0, 37)])], ["A"])
  village = on_days([24, 40])
  expect shown(0, [], village, tables, Birth { earliest: -2, latest: 0 }) == " | too old A"
  expect shown(0, [], village, tables, Birth { earliest: -3, latest: 0 }) == "A {rough_age}"
}

test "a rough age is referred if what's due would spoil a series for one of its birthdays" {
  // With C today, its second dose is in time on day 59 only for a child who was born on day 0. But
  // then it would have to wait for D.
  var tables = tables_of([("C", [rule(0), rule(0, 3, 59)]), ("D", [rule(0)])], ["C", "D"])
  village = on_days([59, 75])
  week = Birth { earliest: -6, latest: 0 }
  expect shown(56, [], village, tables, week) == "C D | 59: C D | too old C"

  keep_apart(edit tables, "C", "D", 9, 0)
  expect shown(56, [], village, tables, Birth.on(0)) == "C | 59: C D | too old C"
  expect shown(56, [], village, tables, Birth { ..week, latest: -1 }) == "C D | 59: C D | too old C"
  expect shown(56, [], village, tables, week) == "C {rough_age}"
}

test "a dose waits if its spacing would take another series past its maximum age" {
  tables = example_with(`270 }], "min_days_after"`, `280, "max_age_days": 290 }], "min_days_after"`)
  expect shown(270, early_doses + penta_doses, tables: tables) == " | 280: MR YF | 450: MR"
}

test "a dose is left out if it would make another series too old" {
  tables = with_max_age("DTP", 730)
  doses = early_doses + later_doses + [("HEPB", 644)]
  expect shown(650, doses, tables: tables) == " | 672: PENTA | 700: PENTA | 728: PENTA"
}

test "a series that has to wait, and so can't have all its doses in time, gets the rest" {
  tables = with_max_age("DTP", 730)
  expect shown(660, early_doses + later_doses + [("HEPB", 654)], tables: tables)
    == "HIB | 660: HIB | 688: PENTA | 716: PENTA | too old DTP"
}

test "no dose is put off so that a dead end can pass for a maximum age" {
  tables = with_max_age("DTP", 730)
  expect shown(600, early_doses + later_doses + [("HIB", 42)], tables: tables)
    == "no way was found to finish DTP"
}

test "if only one of two series has to be cut short, the other gets all its doses" {
  // C has to be given on day 5, which leaves A time for one dose. Giving D at once would do the
  // same to B.
  var tables = tables_of(
    [
      ("A", [rule(10), rule(0, 5, 22)]),
      ("B", [rule(10), rule(0, 5, 22)]),
      ("C", [rule(5, 0, 5)]),
      ("D", [rule(5)]),
    ],
    ["A", "B", "C", "D"],
  )
  keep_apart(edit tables, "A", "C", 15, 0)
  keep_apart(edit tables, "B", "D", 15, 0)
  keep_apart(edit tables, "C", "D", 0, 0)
  expect shown(0, tables: tables) == " | 5: C | 10: B | 20: A B D | too old A"
}

test "if the best vaccine clashes with a visit, the next best is due" {
  var tables = tables_of(
    [("A", [rule(0), rule(0, 5)]), ("B", [rule(0)]), ("C", [rule(10)])],
    ["AB", "A", "B", "C"],
  )
  keep_apart(edit tables, "B", "C", 10, 10)
  expect shown(0, [], on_days([10, 20]), tables) == "AB | 10: AB C | 20: A"
  expect shown(1, [], on_days([10, 20]), tables) == "A | 10: AB C | 20: A"
}

test "a vaccine that would make a visit's dose needless isn't due, even at its last chance" {
  var tables = tables_of([("A", [rule(0)]), ("B", [rule(0, 0, 5)])], ["AB", "A"])
  if edit tables.series.get("A") is some(series) { series.extra = rule(0, 1) }
  expect shown(5, [], on_days([10]), tables) == "A | 10: A | too old B"
}

test "a vaccine isn't due if, with the visits, it would spoil a series after the last clinic day" {
  // C comes only in AC, so one of A's two doses has to be left for that.
  tables = tables_of(
    [("A", [rule(0), rule(0, 5)]), ("B", [rule(0, 0, 5)]), ("C", [rule(100)])],
    ["AB", "A", "AC"],
  )
  expect shown(0, [], on_days([10]), tables) == "A | 10: A | too old B | undated A | undated C"
  expect shown(0, [], on_days([100]), tables) == "AB | 100: AC | too old B | undated A"
}

test "a dose is still due if it brings another within its maximum age, which no visit has" {
  doses = early_doses[..3] + penta_doses + later_doses
  expect shown(700, doses, on_days([711, 730, 740]))
    == "OPV ROTA | 711: OPV ROTA | 740: OPV | too old ROTA"
}

test "a dose that brings another in time isn't due if what's left of a visit would hold that up" {
  // With A today, its second dose is in time on day 35, but not after B on day 28. C always
  // clashes.
  (b_min_age, due) = each((20, ""), (0, "A B"))
  var tables = tables_of(
    [
      ("A", [rule(0), rule(0, 30, 36)]),
      ("B", [rule(b_min_age)]),
      ("C", [rule(0)]),
      ("D", [rule(20)]),
    ],
    ["A", "B", "C", "D"],
  )
  keep_apart(edit tables, "A", "B", 10, 10)
  keep_apart(edit tables, "C", "D", 30, 30)
  expect shown(0, [], on_days([28, 35]), tables) == "{due} | 28: A B C D | too old A"
}

fn keep_apart(
  edit tables: Tables,
  series: Name,
  other: Name,
  after_other: Days,
  before_other: Days,
) {
  for (name, earlier, min_days) in [(series, other, after_other), (other, series, before_other)] {
    edit rules = tables.series.get(name) else panic("it's in the example")
    rules.min_days_after[earlier] = min_days
  }
}

test "the search doesn't give up when nearly all of the example's series are linked" {
  var tables = with_max_age("DTP", 218)
  if edit tables.series.get("DTP") is some(dtp) { dtp.doses[2].min_interval_days = 56 }
  if edit tables.series.get("HEPB") is some(hepb) { hepb.extra = none }
  if edit tables.series.get("YF") is some(yf) { yf.extra = rule(98, 28) }
  keep_apart(edit tables, "ROTA", "DTP", 28, 14)
  keep_apart(edit tables, "ROTA", "POLIO", 28, 14)
  keep_apart(edit tables, "MEASLES", "POLIO-BIRTH", 14, 14)
  tables.vaccines.push(Vaccine { name: "TRIO", components: Set.of(["HIB", "DTP", "MEASLES"]) })
  tables.vaccines.push(Vaccine {
    name: "HEXA",
    components: Set.of(["DTP", "HEPB", "HIB", "POLIO"]),
  })

  expect shown(28, tables: tables)
    == "BCG | 28: BCG | 42: HEXA ROTA | 70: HEXA ROTA | 98: OPV | 126: PENTA | 270: MR YF | 450: MR | too old POLIO-BIRTH"
}
