import ./helpers { example_json, example_tables, example_with }

// Says what's wrong with the example once `before` is changed to `after`.
fn mistake_with(before: Str, after: Str) -> Text {
  expect example_json.contains(before)
  mistake_in(example_json.replace(before, after))
}

fn mistake_in(source: [u8]) -> Text {
  _ = parse(source) catch e { return "{e}" }
  "nothing"
}

test "the example can be read" {
  tables = parse(example_json)
  expect tables.vaccine("MR")?.components.keys() == ["MEASLES", "RUBELLA"]
  expect tables.vaccine("MMR") is none
}

test "partial plans are off unless the tables turn them on" {
  expect not example_tables().partial_plans
  is_on = each(false, true)
  expect example_with(`"title"`, `"partial_plans": ` + "{is_on}, " + `"title"`).partial_plans
    == is_on
}

test "there's no grace unless the tables give some" {
  expect example_tables().grace_days == 0
  days = each(0..=7)
  expect example_with(`"title"`, `"grace_days": ` + "{days}, " + `"title"`).grace_days == days
}

test "a series has a rule for each dose, and then only for extra ones" {
  tables = example_tables()
  (dtp, hepb) = (try tables.series.get("DTP"), try tables.series.get("HEPB"))
  expect dtp.rule_after(1) == DoseRule { min_age_days: 70, min_interval_days: 28 }
  expect dtp.rule_after(3) is none
  expect hepb.rule_after(3) == hepb.extra and hepb.rule_after(9) == hepb.extra
}

test "a forgotten or misspelled interval is refused" {
  expect mistake_with(`70, "min_interval_days": 28`, "70")
    == "dose 2 of POLIO needs a min_interval_days"
  expect mistake_with(`270, "min_interval_days": 28`, "270")
    == "dose 2 of RUBELLA needs a min_interval_days"
  expect mistake_with(
    `"doses": [{ "min_age_days": 0 }]`,
    `"doses": [], "extra": { "min_age_days": 0 }`,
  ) == "dose 2 of BCG needs a min_interval_days"
  expect mistake_with("min_interval_days", "min_interval").contains("min_interval")
}

test "ages have to make sense" {
  expect mistake_with(`"max_age_days": 730`, `"max_age_days": 41`)
    == "dose 1 of ROTA has its maximum age below its minimum"
  expect mistake_with(`"min_age_days": 42`, `"min_age_days": -42`).contains("min_age_days")
}

test "every name has to lead somewhere" {
  expect mistake_with(`"HEPB", "HIB"]`, `"HEPB", "HIV"]`) == "in PENTA, HIV isn't a series"
  expect mistake_with(`"HEPB", "HIB"]`, `"HIB", "HIB"]`)
    == `"vaccines[3].components[2]": appears twice`
  expect mistake_with(`{ "YF": 28 }`, `{ "MR": 28 }`) == "in MEASLES, MR isn't a series"
  expect mistake_with(`["HIB"]`, "[]") == "vaccine HIB has no components"
  expect mistake_with(`"name": "HIB"`, `"name": "HEPB"`) == "two vaccines are named HEPB"
  expect mistake_with(`["YF"]`, `["YF"], "card_only": true`) == "no vaccine is offered for YF"
  expect mistake_with("Africa/Nairobi", "Nairobi").contains("must be a zone")
}

test "spacing has to be given for both orders" {
  expect mistake_with(`, "RUBELLA": 28`, "") == "series YF needs a min_days_after for RUBELLA"
  expect mistake_with(`"RUBELLA": 28`, `"RUBELLA": 0`) == "nothing"
  expect mistake_with(`"RUBELLA": 28`, `"RUBELLA": 28, "YF": 28`)
    == "series YF can't be kept apart from itself"
}

test "a vaccine may have 10 components, and no more" {
  all = example_tables().series.keys()
  expect all.size == 10 and mistake_with(`["DTP"]`, json.encode(all)) == "nothing"
  expect mistake_with(`["DTP"]`, json.encode(all + ["MUMPS"])) == "in DTP, over 10 series are named"
}

test "a name has to be one that a phone can send" {
  expect mistake_with("KALO", each("Kalo", "KALO WEST", "4KALO", "", "K".repeat(17)))
    .contains("capital letters")
}

test "tables may have 100 doses, and no more" {
  first = `"YF": { "doses": [{ "min_age_days": 270 }]`
  later = `, { "min_age_days": 0, "min_interval_days": 1 }`
  expect mistake_with(first, first.replace("]", "{later.repeat(80)}]")) == "nothing"
  expect mistake_with(first, first.replace("]", "{later.repeat(81)}]")).contains("over 100")
}

// Returns each key inside a series or a village of the example, with that one's name, and where the
// key's closing quote is.
fn inner_keys() -> List<(Text, Text, Int)> {
  var keys = List<(Text, Text, Int)>(), owner: Text? = none, line_start = 0
  for line in example_json.utf8_lossy().lines() {
    if not line.starts_with("    ") { owner = none }
    parts = line.split('"').list()
    var at = line_start
    for n, part in parts {
      at += part.size
      if parts.get(n + 1)?.starts_with(":") == true {
        if n == 1 and parts[0] == "    " {
          owner = part
        } else if owner is some(name) {
          keys.push((name, part, at))
        }
      }

      at += 1
    }

    line_start += line.size + 1
  }

  keys
}

test "wherever a key is misspelled or has a bad value, its village or series is named" {
  keys = inner_keys()
  expect keys.size > 60
  for (owner, key, at) in keys {
    for (added, reason) in [
      ("x", if is_name(key) { "must be 1 to 16" } else { "isn't allowed" }),
      (`": true, "` + key, "must be"),
    ] {
      message = mistake_in(concat([example_json[..at], added, example_json[at..]]))
      expect message.contains(".{owner}.") and message.contains(key) and message.contains(reason)
    }
  }
}

test "a village is refused just if it has weekdays or weeks that would give it no clinic" {
  weekdays = each("", `"weekdays": []`, `"weekdays": ["tue"]`)
  weeks = each("", `"weeks": []`, `"weeks": [2]`, `"weeks": [1, 2, 3, 4, 5]`, `"weeks": null`)
  others = each("", `"dates": ["2027-01-20"]`, `"closed": ["2027-01-12"]`)
  keys = [weekdays, weeks, others].filter(key => not key.is_empty()).join(", ")
  source = example_json.replace(`"TOWN"`, `"NEW": {` + keys + `}, "TOWN"`)
  has_both = weekdays.contains("tue") and weeks.contains("2")
  if not weeks.is_empty() and not has_both {
    expect mistake_in(source).contains("NEW") and mistake_in(source).contains("weeks")
    return
  }

  // It's long after any listed date.
  next = (try parse(source).villages.get("NEW")).next_clinic_day(helpers.day("2030-01-01"))
  expect (next is not none) == weekdays.contains("tue")
}
