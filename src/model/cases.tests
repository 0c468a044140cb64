// Tries random tables and cards against the model.
import random
import ../tables { GraceDays }
import ./check { check_case }
import ./drawing { Tightness, random_child, random_program }
import ./program { Program, aged_days, range_days }
import ./replies { reply_for }

fn check_random_case(seed: u64, tightness: Tightness) -> Text {
  var rng = random.new(seed)
  program = random_program(edit rng, tightness)
  check_case(program, random_child(edit rng, program, tightness))
}

test "a reply agrees with the rules" (seed: u64, tightness: Tightness) {
  _ = check_random_case(seed, tightness)
}

fn check_reaches(kinds: [Str], cases: u64, tightness: Tightness) {
  var reached = Map<Text, Int>()
  for seed in 0..cases { reached.increment(check_random_case(seed, tightness)) }
  for kind in kinds { expect (reached.get(kind) else 0) >= 30 }
}

test "the random cases reach each kind of reply" {
  set_time_limit(120s)
  check_reaches(
    [
      "bad card", "card in doubt", "no calendar", "clash avoided", "dose left out", "fewer visits",
      "soonest",
    ],
    1800,
    :loose,
  )
}

test "tight tables reach calendars in which a series can't have all that its age allows" {
  set_time_limit(300s)
  check_reaches(["fewer doses", "series in doubt"], 1200, :tight)
}

// A young child with a blank card is often old enough for a vaccine, and not yet for a combined
// one.
fn check_young_child(seed: u64) -> Text {
  var rng = random.new(seed)
  program = Program { ..random_program(edit rng, :loose), max_hold_days: 5 + rng.below(25) }
  check_case(program, aged_days(rng.below(20)))
}

test "young children reach calendars in which a vaccine waits for a combined one" {
  set_time_limit(120s)
  expect range_days(0, 599).count(seed => check_young_child(u64(seed)) == "waited") >= 30
}

// Returns the kind of reply that it checked, unless no dose on the card needs any grace.
fn check_with_grace(seed: u64, tightness: Tightness, grace_days: Int) -> Text? {
  var rng = random.new(seed)
  strict = random_program(edit rng, tightness)
  program = Program { ..strict, grace_days }
  child = random_child(edit rng, program, tightness)
  if not strict.suits(child.card, child) { return check_case(program, child) }
  expect reply_for(program, child) == reply_for(strict, child)
  none
}

test "a reply with grace agrees with the rules" (seed: u64, tightness: Tightness, days: GraceDays) {
  _ = check_with_grace(seed, tightness, days)
}

test "cards with early doses reach each kind of reply" {
  set_time_limit(120s)
  var reached = Map<Text, Int>()
  for seed in 0..2000 {
    tightness: Tightness = if seed % 3 == 0 { :tight } else { :loose }
    reached.increment(check_with_grace(u64(seed), tightness, 1 + seed % 7) else continue)
  }

  for kind in ["bad card", "card in doubt", "no calendar", "fewer visits", "soonest"] {
    expect (reached.get(kind) else 0) >= 30
  }
}
