// What it means for doses to follow the tables, for claims to use. It's written apart from the
// code that decides, and none of it is built.
import time { DayNumber }
import ./age { Birth }
import ./clinic { Village }
import ./record { Dose, Record }
import ./tables { DoseRule, Name, Series, Tables, Vaccine }

// A combined dose counts toward each of its components.
pub spec fn days_toward(doses: [Dose], series: Name) -> [DayNumber] {
  doses.filter(dose => dose.vaccine.components.has(series)).map(dose => dose.day)
}

spec fn rule_for(series: Series, position: Int) -> DoseRule? {
  if position < series.doses.size { series.doses.get(position) } else { series.extra }
}

pub spec fn is_of_age(rule: DoseRule, days_old: Int) -> Bool {
  rule.min_age_days <= days_old <= (rule.max_age_days else days_old)
}

// Whether the series may have a dose on that day, whichever of the birthdays is the child's. It
// may be up to `grace` days short of its minimum age and its interval.
pub spec fn suits(
  tables: Tables,
  birth: Birth,
  earlier: [Dose],
  series: Name,
  day: Int,
  grace: Int,
) -> Bool {
  rules = tables.series.get(series) else return false
  given = days_toward(earlier, series)
  rule = rule_for(rules, given.size) else return false
  day >= birth.latest
    and day - birth.latest + grace >= rule.min_age_days
    and (if rule.max_age_days is some(max_age) { day - birth.earliest <= max_age } else { true })
    and every before in given {
      before < day and day - before + grace >= rule.min_interval_days
    }
    and every other, min_days in rules.min_days_after {
      every before in days_toward(earlier, other) { before == day or day - before >= min_days }
    }
}

pub spec fn may_follow(
  tables: Tables,
  birth: Birth,
  earlier: [Dose],
  dose: Dose,
  grace: Int,
) -> Bool {
  every series in dose.vaccine.components { suits(tables, birth, earlier, series, dose.day, grace) }
}

// Whether each dose counts, with the tables' grace.
pub spec fn follow_tables(tables: Tables, birth: Birth, doses: [Dose]) -> Bool {
  every at in 0..doses.size {
    may_follow(tables, birth, doses[..at], doses[at], tables.grace_days)
  }
}

// Whether each dose from `start` on keeps the rules to the day, as a proposed one has to.
pub spec fn need_no_grace(tables: Tables, birth: Birth, doses: [Dose], start: Int) -> Bool {
  every at in 0..doses.size {
    at < start or may_follow(tables, birth, doses[..at], doses[at], grace: 0)
  }
}

pub spec fn are_in_order(doses: [Dose]) -> Bool {
  every later in 0..doses.size {
    every at in 0..later { doses[at].day <= doses[later].day }
  }
}

// Counts the days, for doses that are in order.
pub spec fn visits_in(doses: [Dose]) -> Int { doses.chunks_by(dose => dose.day).size }

pub spec fn lacks(tables: Tables, doses: [Dose], series: Name) -> Bool {
  tables.series.get(series) is some(rules) and days_toward(doses, series).size < rules.doses.size
}

// Whether the program offers this vaccine, and the child lacks something that's in it.
pub spec fn is_wanted(tables: Tables, earlier: [Dose], vaccine: Vaccine) -> Bool {
  tables.vaccines.has(vaccine)
    and not vaccine.card_only
    and any series in vaccine.components { lacks(tables, earlier, series) }
}

// Whether each dose from `start` on is wanted, after the ones before it.
pub spec fn are_wanted(tables: Tables, doses: [Dose], start: Int) -> Bool {
  every at in 0..doses.size {
    at < start or is_wanted(tables, doses[..at], doses[at].vaccine)
  }
}

pub spec fn is_safe_and_wanted(history: Record, proposed: [Dose]) -> Bool {
  follow_tables(history.tables, history.birth, history.doses + proposed)
    and need_no_grace(history.tables, history.birth, history.doses + proposed, history.doses.size)
    and are_wanted(history.tables, history.doses + proposed, history.doses.size)
}

// Whether the series' next dose has a maximum age, and its own ages and interval allow it at no
// clinic to come, whichever of the birthdays is the real one.
pub spec fn is_too_old(
  tables: Tables,
  birth: Birth,
  doses: [Dose],
  series: Name,
  village: Village,
  today: Int,
) -> Bool {
  rules = tables.series.get(series) else return false
  given = days_toward(doses, series)
  rule = rule_for(rules, given.size) else return false
  if rule.max_age_days is none { return false }
  every day: DayNumber {
    is_chance = day >= today
      and village.could_have_clinic_on(day)
      and every before in given { day - before >= rule.min_interval_days }
    every born in birth.earliest..=birth.latest { not (is_chance and is_of_age(rule, day - born)) }
  }
}

// The harm that must never happen, seen from one series' dates alone: whichever birthday is the
// real one, no proposed dose comes too young, on the same day as another, or too soon after any
// before it, by even a day.
pub proof fn no_dose_is_early(card: Record, proposed: [Dose], born: Int, series: Name, at: Size) {
  require is_safe_and_wanted(card, proposed), card.birth.earliest <= born <= card.birth.latest
  require days_toward(card.doses, series).size
    <= at
    < days_toward(card.doses + proposed, series).size
  claim is_on_time(card.tables, born, series, days_toward(card.doses + proposed, series), at, 0)

  series_is_on_time(
    card.tables,
    card.birth,
    card.doses + proposed,
    card.doses.size,
    0,
    born,
    series,
    at,
  )
}

// Nor does any dose count that came before birth, on the same day as another, or earlier than the
// grace allows.
pub proof fn no_dose_counts_past_the_grace(record: Record, born: Int, series: Name, at: Size) {
  require record.birth.earliest <= born <= record.birth.latest
  require at < days_toward(record.doses, series).size

  spec grace = record.tables.grace_days
  claim is_on_time(record.tables, born, series, days_toward(record.doses, series), at, grace)

  series_is_on_time(record.tables, record.birth, record.doses, 0, grace, born, series, at)
}

// Two series that are kept apart get no grace, as any two doses' dates show.
pub proof fn no_doses_are_too_close(
  record: Record,
  first: Size,
  second: Size,
  one: Name,
  other: Name,
) {
  require are_in_order(record.doses), first < record.doses.size, second < record.doses.size
  require record.doses[first].vaccine.components.has(one)
  require record.doses[second].vaccine.components.has(other)
  claim if record.tables.series.get(other)?.min_days_after.get(one) is some(min_days) {
    not (0 < record.doses[second].day - record.doses[first].day < min_days)
  }

  if first < second {
    prove days_toward(record.doses[..second], one).has(record.doses[first].day)
  }
}

spec fn is_on_time(
  tables: Tables,
  born: Int,
  series: Name,
  days: [DayNumber],
  at: Size,
  grace: Int,
) -> Bool {
  rules = tables.series.get(series) else return false
  rule = rule_for(rules, at) else return false
  at < days.size
    and born <= days[at]
    and days[at] - born + grace >= rule.min_age_days
    and every before in days[..at] {
      before < days[at] and before + rule.min_interval_days <= days[at] + grace
    }
}

proof fn series_is_on_time(
  tables: Tables,
  birth: Birth,
  doses: [Dose],
  start: Size,
  grace: Int,
  born: Int,
  series: Name,
  at: Size,
) {
  require start <= doses.size, born <= birth.latest
  require every later in start..doses.size {
    may_follow(tables, birth, doses[..later], doses[later], grace)
  }

  require days_toward(doses[..start], series).size <= at < days_toward(doses, series).size
  claim is_on_time(tables, born, series, days_toward(doses, series), at, grace)

  earlier = doses[..doses.size - 1]
  if at < days_toward(earlier, series).size {
    series_is_on_time(tables, birth, earlier, start, grace, born, series, at)
  }
}
