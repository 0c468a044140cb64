// Draws random tables, villages and children.
import random { Rng }
import time { Date }
import ./program {
  Child, Program, Rule, Series, Shot, Vaccine, Village, aged_days, aged_weeks, date_of, range_days,
  series_names, today, weekdays_from_today,
}

// In tight tables, more doses have a maximum age, and more are held up by another series.
pub type Tightness = loose | tight

pub fn random_rule(edit rng: Rng, position: Int, tightness: Tightness) -> Rule {
  min_age_days = 8 * position + rng.below(25)
  max_age_days = match tightness {
    :loose if rng.below(8) == 0 => min_age_days + rng.below(60)
    :tight if position > 0 and rng.below(2) == 0 => min_age_days + 15 + rng.below(25)
    else => none
  }

  Rule { min_age_days, min_interval_days: 1 + rng.below(12), max_age_days }
}

pub fn random_program(edit rng: Rng, tightness: Tightness) -> Program {
  var series = Map<Text, Series>(), vaccines = List<Vaccine>()
  for name in series_names {
    var doses = List<Rule>()
    for position in 0..=rng.below(3) { doses.push(random_rule(edit rng, position, tightness)) }
    extra = if rng.below(2) == 0 { random_rule(edit rng, 3, tightness) } else { none }
    series[name] = Series { doses, extra }
  }

  for name in ["AB", "A", "B", "C", "D", "BC", "ABD"] {
    components = series_names.filter(each => name.contains(each))
    card_only = name is not "AB" | "C" | "D" and rng.below(3) == 0
    vaccines.push(Vaccine { name, components, card_only })
  }

  for (one, other) in [("C", "D"), ("D", "A")] {
    if tightness == :loose and rng.below(2) == 0 { continue }
    for (name, earlier) in [(one, other), (other, one)] {
      edit spaced = series.get(name) else panic("it was added above")
      spaced.min_days_after[earlier] = rng.below(if tightness == :tight { 30 } else { 15 })
    }
  }

  villages: Map<Text, Village> = Map.of_pairs([("V", random_village(edit rng))])
  Program { max_hold_days: rng.below(15), series, vaccines, villages }
}

pub fn random_village(edit rng: Rng) -> Village {
  last = if rng.below(5) == 0 { rng.below(40) } else { 250 }
  var village = Village { dates: random_dates(edit rng, 1 + rng.below(6), last) }
  if rng.below(2) == 0 {
    village.closed = random_dates(edit rng, 2 + rng.below(8), 100)
  }

  if rng.below(3) > 0 { return village }

  village.dates = random_dates(edit rng, 10 + rng.below(100), 60)
  village.weekdays = weekdays_from_today.filter(_ => rng.below(3) == 0)
  if rng.below(2) > 0 { return village }

  // The tables refuse weeks that would leave no regular clinic.
  weeks = [1, 2, 3, 4, 5].filter(_ => rng.below(2) == 0)
  if weeks.is_empty() { village.weekdays.clear() }
  if not village.weekdays.is_empty() { village.weeks = weeks }
  village
}

fn random_dates(edit rng: Rng, rarity: Int, last: Int) -> List<Date> {
  var dates =
    range_days(today - 3, today + last - 1).filter(_ => rng.below(rarity) == 0).map(date_of)
  rng.shuffle(edit dates)
  dates
}

// Most of the card follows the rules, or nearly every child would be referred.
pub fn random_child(edit rng: Rng, program: Program, tightness: Tightness) -> Child {
  days_old = rng.below(if tightness == :tight { 35 } else { 60 })
  born = today - days_old
  var card = List<Shot>()
  for _ in 0..rng.below(12) {
    shot = Shot {
      vaccine: program.vaccines[rng.below(7)].name,
      day: born + rng.below(days_old + 1),
      is_on_card: true,
    }

    if program.allows(card + [shot], born) or rng.below(25) == 0 { card.push(shot) }
  }

  if rng.below(3) > 0 { aged_days(days_old, card) } else { aged_weeks(days_old / 7, card) }
}
