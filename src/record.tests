import ./helpers { example_tables }

// Adds each vaccine on its day, and returns the first objection. By default, a day is an age too.
fn first_objection(
  doses: [(Str, DayNumber)],
  birth: Birth = Birth.on(0),
  grace: GraceDays = 0,
) -> Text {
  tables = Tables { ..example_tables(), grace_days: grace }
  var record = Record(tables, birth)
  for at, (name, day) in doses {
    vaccine = tables.vaccine(name) else panic("{name} isn't in the example")
    if record.add(Dose { vaccine, day }, grace) is some(objection) {
      expect record.doses.size == at
      return "{objection.series} {objection.reason.name}"
    }
  }

  "none"
}

test "a minimum age is exact to the day" {
  expect first_objection([("OPV", 41)]) == "POLIO too_young"
  expect first_objection([("OPV", 42)]) == "none"
  expect first_objection([("MR", 270), ("MR", 449)]) == "MEASLES too_young"
  expect first_objection([("BCG", -1)]) == "BCG too_young"
}

test "an interval is exact to the day, and a long gap doesn't restart a series" {
  expect first_objection([("OPV", 100), ("OPV", 127)]) == "POLIO too_soon"
  expect first_objection([("OPV", 100), ("OPV", 100)]) == "POLIO too_soon"
  expect first_objection([("OPV", 100), ("OPV", 128)]) == "none"
  expect first_objection([("DTP", 42), ("DTP", 900), ("DTP", 928), ("DTP", 956)]) == "DTP too_many"
}

test "a maximum age includes its own day" {
  expect first_objection([("OPV0", 14)]) == "none"
  expect first_objection([("OPV0", 15)]) == "POLIO-BIRTH too_old"
}

test "a combined dose counts toward each component, and has to suit each" {
  (single, series) = each(("DTP", "DTP"), ("HEPB", "HEPB"), ("HIB", "HIB"))
  expect first_objection([("PENTA", 100), (single, 127)]) == "{series} too_soon"
  expect first_objection([(single, 100), ("PENTA", 127)]) == "{series} too_soon"
  expect first_objection([(single, 100), ("PENTA", 128)]) == "none"
}

test "a dose past the end of a series needs the rule for extra ones" {
  expect first_objection([("BCG", 0), ("BCG", 100)]) == "BCG too_many"
  expect first_objection([("HEPB", 0), ("PENTA", 42), ("PENTA", 70), ("PENTA", 98)]) == "none"
  expect first_objection([("OPV", 42), ("OPV", 70), ("OPV", 98), ("OPV", 125)]) == "POLIO too_soon"
}

test "spaced series go on the same day or far enough apart, in either order" {
  (first, second, series) = each(("MR", "YF", "YF"), ("YF", "MR", "MEASLES"))
  expect first_objection([(first, 300), (second, each(300, 328))]) == "none"
  expect first_objection([(first, 300), (second, each(301, 327))]) == "{series} too_close"
}

test "with a rough age, a dose has to suit every birthday" {
  week = Birth { earliest: 0, latest: 6 }
  expect first_objection([("OPV", 41)], week) == "POLIO too_young"
  expect first_objection([("OPV", each(42, 47))], week) == "POLIO age_unclear"
  expect first_objection([("OPV", 48)], week) == "none"
  expect first_objection([("OPV0", 14)], week) == "none"
  expect first_objection([("OPV0", each(15, 20))], week) == "POLIO-BIRTH age_unclear"
  expect first_objection([("OPV0", 21)], week) == "POLIO-BIRTH too_old"
}

test "the grace for a minimum age or an interval is exact to the day" {
  grace = try GraceDays.of(each(0..=7))
  expect first_objection([("OPV", 42 - grace)], grace: grace) == "none"
  expect first_objection([("OPV", 41 - grace)], grace: grace) == "POLIO too_young"
  expect first_objection([("OPV", 100), ("OPV", 128 - grace)], grace: grace) == "none"
  expect first_objection([("OPV", 100), ("OPV", 127 - grace)], grace: grace) == "POLIO too_soon"
}

test "the next interval runs from an early dose's real date" {
  expect first_objection([("OPV", 100), ("OPV", 124), ("OPV", 148)], grace: 4) == "none"
  expect first_objection([("OPV", 100), ("OPV", 124), ("OPV", 147)], grace: 4) == "POLIO too_soon"
}

test "an extra dose has the same grace as a needed one" {
  (third, fourth, objection) =
    each((70, 94, "none"), (69, 93, "HEPB too_young"), (71, 94, "HEPB too_soon"))
  expect first_objection([("HEPB", 0), ("HEPB", 42), ("HEPB", third), ("HEPB", fourth)], grace: 4)
    == objection
}
