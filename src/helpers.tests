// What several modules' tests share.
import time { Date, DayNumber }
import ./tables { Days, DoseRule, Name, Series, Tables, Vaccine }

pub const example_json: [u8] = embed "../example/tables.json"

pub fn tables_in(source: [u8]) -> Tables {
  tables.parse(source) catch e { panic("the tables can't be read: {e}") }
}

pub fn example_tables() -> Tables { tables_in(example_json) }

// All seven are linked. DTP comes only in PENTA, which has a maximum age, and once in DTP-IPV.
pub const seven_series_json: [u8] = embed "../test/tables/seven_series.json"

pub fn date(text: Str) -> Date { Date.parse(text) else panic("{text} isn't a date") }

pub fn day(text: Str) -> DayNumber { date(text).day_number() }

// Returns the example, with one piece of its text changed wherever it appears.
pub fn example_with(before: Str, after: Str) -> Tables {
  expect example_json.contains(before)
  tables.parse(example_json.replace(before, after)) catch e { panic("that change is refused: {e}") }
}

// Returns the example, with a vaccine that isn't offered and would join two of its groups.
pub fn tables_with_hexa() -> Tables {
  hexa = `{ "name": "HEXA", "components": ["DTP", "HEPB", "HIB", "POLIO"], "card_only": true }`
  example_with(`"vaccines": [`, `"vaccines": [` + hexa + ",")
}

pub fn rule(
  min_age_days: Days,
  min_interval_days: Days = 0,
  max_age_days: Days? = none,
) -> DoseRule {
  DoseRule { min_age_days, min_interval_days, max_age_days }
}

// A vaccine's name lists its components, so AB counts toward A and B.
pub fn tables_of(series: [(Name, List<DoseRule>)], vaccines: [Name]) -> Tables {
  Tables {
    ..example_tables(),
    series: Map.of(series, ((name, doses)) => (name, Series { doses })),
    vaccines: vaccines.map(name => Vaccine {
      name,
      components: Set.of(series.map(each => each.0).filter(part => name.contains(part))),
    }),
  }
}

// Returns the example, with a maximum age for each dose of one series.
pub fn with_max_age(name: Name, max_age_days: Days) -> Tables {
  var tables = example_tables()
  edit series = tables.series.get(name) else panic("it's in the example")
  for edit dose in series.doses { dose.max_age_days = max_age_days }
  tables
}

// How a referral ends if it blames a rough age.
pub const rough_age: Str = "can't be judged from a rough age; send the birth date if it's known"
