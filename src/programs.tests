// Tries blank cards on tables like real programs'. They have too many doses for the model to try
// every order, so it takes one reply as the proof that a calendar exists for another.
import random { Rng }
import ./helpers { example_tables, seven_series_json, tables_in }
import ./replies/phone { ask }
import ./tables { Days, DoseRule, Name, Tables, Vaccine }

const other_vaccines: List<(Name, List<Name>)> = [
  ("HEXA", ["DTP", "HEPB", "HIB", "IPV"]),
  ("DTP-HIB", ["DTP", "HIB"]),
  ("HEPA", ["HEPA"]),
]

// Changes which vaccines there are, how many doses each series has, and their maximum ages.
fn random_tables(edit rng: Rng) -> Tables {
  var tables = tables_in(seven_series_json)
  tables.villages = example_tables().villages
  tables.max_hold_days = 14 * rng.below(3)
  for (name, components) in other_vaccines {
    if rng.below(4) == 0 {
      tables.vaccines.push(Vaccine { name, components: Set.of(components) })
    }
  }

  rng.shuffle(edit tables.vaccines)
  for name, edit series in tables.series {
    if series.doses.size > 1 and rng.below(5) == 0 { _ = series.doses.pop() }
    if name != "HIB" and rng.below(8) > 0 { continue }
    max_age_days = Days(1500 + rng.below(700))
    for edit rule in series.doses { rule.max_age_days = max_age_days }
    series.extra = series.extra.map(rule => DoseRule { ..rule, max_age_days })
  }

  tables
}

fn finishes_all(tables: Tables, village: Str, age: Str) -> Bool {
  reply = ask("CARD 1 {village} {age}", tables)
  expect reply != "no reply"
  reply.starts_with("PLAN ") and not reply.contains("TOO-OLD") and not reply.contains("UNDATED")
}

// Returns how many birthdays it tried.
fn check_random_tables(seed: u64) -> Int {
  var rng = random.new(seed), tried = 0
  tables = random_tables(edit rng)
  village = ["TOWN", "KALO", "RIDGE"][rng.below(3)]
  for years in [0, 3, 4].filter(years => finishes_all(tables, village, "{years}Y")) {
    for month in 0..12 {
      expect finishes_all(tables, village, "{365 * years + 2 + 30 * month + rng.below(30)}D")
      tried += 1
    }
  }

  tried
}

test "if an age in years can finish every series, so can each of its birthdays" {
  set_time_limit(300s)
  var tried = 0
  for seed in 0..200 { tried += check_random_tables(u64(seed)) }
  expect tried >= 3000
}
