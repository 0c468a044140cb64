import ./helpers { example_tables, rough_age }

// Day 0 is 1970-01-01.
fn verdict(doses: [(Str, DayNumber?)], birth: Birth = Birth.on(0), today: DayNumber = 400) -> Text {
  entries = doses.map(((vaccine, day)) => Entry { vaccine, day })
  tables = example_tables()
  history = read(tables, birth, entries, today) catch e { return e.explanation() }
  history.doses.map(dose => "{dose.vaccine.name} {dose.day}").join(", ")
}

test "a card's doses are put in order" {
  expect verdict([]) == ""
  expect verdict([("PENTA", 200), ("BCG", 0), ("DTP", 50)]) == "BCG 0, DTP 50, PENTA 200"
}

test "a card that the tables don't cover is referred" {
  expect verdict([("BCG", 0), ("MMR", 300)]) == "MMR isn't in the tables"
  expect verdict([("BCG", none)]) == "BCG has no date"
  expect verdict([("BCG", -1)]) == "BCG on 1969-12-31 was before the minimum age for BCG"
  expect verdict([("BCG", 0), ("BCG", 0)]) == "BCG on 1970-01-01 was one dose too many of BCG"
  expect verdict([("OPV0", 15)]) == "OPV0 on 1970-01-16 was after the maximum age for POLIO-BIRTH"
  expect verdict([("PENTA", 69), ("HIB", 42)])
    == "PENTA on 1970-03-11 was too soon after another dose of HIB"
  expect verdict([("MR", 300), ("YF", 310)])
    == "YF on 1970-11-07 was too soon after a vaccine that's kept apart from YF"
}

test "a child who may be older than the tables cover is referred" {
  expect verdict([], today: 1825) == ""
  expect verdict([], today: 1826) == "the child is older than the tables cover"
  expect verdict([], Birth { earliest: 0, latest: 1 }, 1826).ends_with(rough_age)
}

test "a dose at birth narrows a rough age" {
  month = Birth { earliest: 0, latest: 30 }
  expect verdict([("OPV", 50)], month) == "OPV on 1970-02-20 {rough_age}"
  expect verdict([("OPV", 50), ("BCG", 8)], month) == "BCG 8, OPV 50"
  expect verdict([("OPV", 50), ("BCG", 9)], month).ends_with(rough_age)
  expect verdict([("BCG", -1)], month).contains("before the minimum age")
}

// The child was born on one of the days 0 to 30.
fn possible(doses: [(Str, DayNumber?)], today: DayNumber = 400) -> Text {
  entries = doses.map(((vaccine, day)) => Entry { vaccine, day })
  birth = birthdays(example_tables(), Birth { earliest: 0, latest: 30 }, entries, today) catch e {
    return e.explanation()
  }

  "{birth.earliest} to {birth.latest}"
}

test "each dated dose rules out the birthdays after it, even if the card is in doubt" {
  expect possible([]) == "0 to 30" and possible([("BCG", none), ("OPV", 31)]) == "0 to 30"
  expect possible([("BCG", none), ("OPV", 20), ("MR", 9), ("MR", 9)]) == "0 to 9"
  expect possible([("MR", 0)]) == "0 to 0"
}

test "what puts every series in doubt is found behind any other doubt" {
  expect possible([("BCG", none), ("BCG", -1), ("MMR", none)], 9000) == "MMR isn't in the tables"
  expect possible([("BCG", none), ("OPV", -1), ("YF", -2), ("BCG", -2)])
    == "YF on 1969-12-30 was before the minimum age for YF"
  expect possible([("BCG", none)], 1825) == "0 to 30"
  expect possible([("BCG", none)], 1826) == "the child {rough_age}"
  expect possible([("BCG", none), ("MR", 0)], 1826) == "the child is older than the tables cover"
}
