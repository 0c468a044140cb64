// A child's doses, both given and planned, and the one place that decides whether another may
// follow. A dose on the card and a dose in the calendar pass the same test, but only the one on the
// card gets any grace.
import time { DayNumber }
import ./age { Birth }
import ./rules { days_toward, follow_tables, is_of_age, lacks, may_follow, suits }
import ./tables { Days, DoseRule, GraceDays, Name, Tables, Vaccine }

pub data Dose { vaccine: read Vaccine, day: DayNumber }

pub type Record {
  pub readonly tables: read Tables,
  pub readonly birth: Birth,
  pub readonly doses: List<Dose>,
  // the same doses by series, so that a rule needn't scan them all
  days: Map<Name, List<DayNumber>>,
}
  claim follow_tables(@tables, @birth, @doses)
  claim every series: Name { (@days.get(series) else []) == days_toward(@doses, series) }

pub fn Record.new(tables: Tables, birth: Birth) -> Record {
  Record { tables, birth, doses: [], days: Map() }
}

// Returns the same record, for one of the birthdays.
pub fn Record.knowing(self, born: DayNumber) -> Record {
  from self
  require @birth.earliest <= born <= @birth.latest
  claim identical(result.tables, @tables) and identical(result.doses, @doses)
  claim result.birth == Birth.on(born)

  Record { ..self, birth: Birth.on(born) }
}

// `age_unclear` means that the answer depends on a birthday that we don't know.
pub type Reason = too_many | too_soon | too_close | too_young | too_old | age_unclear

// Why a dose isn't allowed, and for which of its components.
pub data Objection { series: Name, reason: Reason }

// Adds the dose, or else says why not. It may be up to `grace` days early.
pub fn Record.add(edit self, dose: Dose, grace: GraceDays = 0) -> Objection? {
  from dose
  proved require grace <= @tables.grace_days
  claim (result is none) == may_follow(@tables, @birth, old @doses, dose, grace)
  claim identical(@doses, if result is none { old @doses + [dose] } else { old @doses })
  claim identical(@tables, old @tables) and @birth == old @birth
  claim if result?.reason == :age_unclear { @birth.earliest < @birth.latest }

  if @objection(dose, grace) is some(objection) { return objection }
  @doses.push(dose)
  add_day(edit @days, dose.vaccine.components, dose.day)
  none
}

fn add_day(edit days: Map<Name, List<DayNumber>>, components: Set<Name>, day: DayNumber) {
  claim every series: Name {
    (days.get(series) else [])
      == ((old days).get(series) else []) + if components.has(series) { [day] } else { [] }
  }

  for series in components {
    invariant every name: Name {
      (days.get(name) else [])
        == ((old days).get(name) else [])
          + if components.has(name) and not _rest.has(name) { [day] } else { [] }
    }

    days.get_or_insert(series, []).push(day)
  }
}

pub fn Record.objection(self, dose: Dose, grace: GraceDays = 0) -> Objection? {
  claim (result is none) == may_follow(@tables, @birth, @doses, dose, grace)
  claim if result?.reason == :age_unclear { @birth.earliest < @birth.latest }

  for series in dose.vaccine.components {
    if @reason_against(series, dose.day, grace) is some(reason) {
      return Objection { series, reason }
    }
  }

  none
}

fn Record.reason_against(self, series: Name, day: DayNumber, grace: GraceDays) -> Reason? {
  claim (result is none) == suits(@tables, @birth, @doses, series, day, grace)

  rules = @tables.series.get(series) else return :too_many
  rule = rules.rule_after(@days_of(series).size)?.eased_by(grace) else return :too_many
  if @is_too_soon(series, day, rule.min_interval_days) { return :too_soon }
  if rules.min_days_after.any((other, min_days) => @is_too_close(other, day, min_days)) {
    return :too_close
  }

  reason_by_age(rule, @birth, day)
}

pub fn Record.days_of(self, series: Name) -> [DayNumber] {
  from self
  claim result == days_toward(@doses, series)

  if @days.get(series) is some(days) { days } else { [] }
}

// Returns the rule for the series' next dose, or none if there mustn't be another.
pub fn Record.next_rule(self, series: Name) -> DoseRule? {
  (try @tables.series.get(series)).rule_after(@days_of(series).size)
}

// Whether the child still lacks some of the series' doses. An extra one is never needed.
pub fn Record.needs(self, series: Name) -> Bool {
  claim result == lacks(@tables, @doses, series)

  @tables.series.get(series) is some(rules) and @days_of(series).size < rules.doses.size
}

// Returns the day from which the series' own minimum age and interval allow its next dose.
pub fn Record.due_day(self, series: Name) -> Int? {
  rule = try @next_rule(series)
  max(@birth.latest + rule.min_age_days, @days_after_last(series, rule.min_interval_days))
}

// Returns the day from which no dose so far, and no minimum age, stands in the vaccine's way. It's
// only a hint of where to look, since `objection` decides.
pub fn Record.earliest_day(self, vaccine: Vaccine) -> Int? {
  var day = Int(@birth.latest)
  for series in vaccine.components { day = max(day, try @free_day(series)) }

  day
}

// The same for one series.
pub fn Record.free_day(self, series: Name) -> Int? {
  var day = try @due_day(series)
  for other, min_days in (try @tables.series.get(series)).min_days_after {
    day = max(day, @days_after_last(other, min_days))
  }

  day
}

// With no dose of the series to wait for, it returns the birthday.
fn Record.days_after_last(self, series: Name, days: Days) -> Int {
  last = @days_of(series).last() else return @birth.latest
  last + days
}

fn Record.is_too_soon(self, series: Name, day: DayNumber, min_days: Int) -> Bool {
  @days_of(series).any(earlier => day - earlier < max(min_days, 1))
}

fn Record.is_too_close(self, other: Name, day: DayNumber, min_days: Int) -> Bool {
  @days_of(other).any(earlier => earlier != day and day - earlier < min_days)
}

pub fn reason_by_age(rule: DoseRule, birth: Birth, day: DayNumber) -> Reason? {
  // The age is unclear just if the rule allows the dose for one birthday, and not for another.
  claim if (rule.max_age_days else rule.min_age_days) >= rule.min_age_days {
    (result == :age_unclear)
      == ((any born in birth.earliest..=birth.latest { is_of_age(rule, day - born) })
        and (any born in birth.earliest..=birth.latest { not is_of_age(rule, day - born) }))
  } by {
    prove is_of_age(rule, day - (day - rule.min_age_days))
  }

  (youngest, oldest) = (day - birth.latest, day - birth.earliest)
  if oldest < rule.min_age_days { return :too_young }
  if rule.max_age_days is some(max_age) and oldest > max_age {
    return if youngest > max_age { :too_old } else { :age_unclear }
  }

  if youngest < rule.min_age_days { :age_unclear } else { none }
}
