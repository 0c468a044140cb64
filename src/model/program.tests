// A plain reading of the rules, on a program's tables as their JSON has them. The model in this
// folder sees only that JSON, a request's text and the reply's, and shares no code with the server.
import json { Json }
import time { Date }

pub const today = 20_826  // 2027-01-08
pub const weekdays_from_today: List<Text> = ["fri", "sat", "sun", "mon", "tue", "wed", "thu"]
pub const series_names: List<Text> = ["A", "B", "C", "D"]

pub data Rule { min_age_days: Int, min_interval_days: Int, max_age_days: Int? }
pub data Series { doses: List<Rule>, extra: Rule?, min_days_after: Map<Text, Int> = Map() }
pub data Vaccine { name: Text, components: List<Text>, card_only: Bool = false }

pub data Village {
  dates: List<Date>,
  weekdays: List<Text> = [],
  weeks: List<Int>? = none,
  closed: List<Date> = [],
}

pub data Program is Json {
  time_zone: Text = "UTC",
  max_age_days: Int = 50_000,
  max_hold_days: Int,
  partial_plans: Bool = false,
  grace_days: Int = 0,
  series: Map<Text, Series>,
  vaccines: List<Vaccine>,
  villages: Map<Text, Village>,
}

// A vaccine's name lists its components, so AC counts toward A and C.
pub data Shot { vaccine: Text, day: Int, is_on_card: Bool = false }

pub data Child { birthdays: List<Int>, age: Text, card: List<Shot> }

pub fn date_of(day: Int) -> Date {
  Date.from_day_number(time.DayNumber.of(day) else panic("it's near today"))
}

pub fn range_days(first: Int, last: Int) -> List<Int> {
  List.filled_by(last + 1 - first, n => first + n)
}

pub fn days_toward(shots: [Shot], series: Str) -> List<Int> {
  shots.filter(shot => shot.vaccine.contains(series)).map(shot => shot.day).sorted()
}

fn Program.grace_for(self, shot: Shot) -> Int {
  if shot.is_on_card { @grace_days } else { 0 }
}

pub fn Program.is_of_age(self, rule: Rule, shot: Shot, born: Int) -> Bool {
  age = shot.day - born
  0 <= age <= (rule.max_age_days else age) and rule.min_age_days - age <= @grace_for(shot)
}

// Judges each series by itself, from its dates alone.
pub fn Program.allows(self, shots: [Shot], born: Int) -> Bool {
  for name, series in @series {
    given = shots.filter(shot => shot.vaccine.contains(name)).sorted_by(shot => shot.day)
    for at, shot in given {
      day = shot.day
      rule = if at < series.doses.size { series.doses[at] } else { series.extra else return false }
      if not @is_of_age(rule, shot, born) { return false }
      if at > 0 {
        gap = day - given[at - 1].day
        if gap == 0 or rule.min_interval_days - gap > @grace_for(shot) { return false }
      }

      for other, min_days in series.min_days_after {
        if days_toward(shots, other).any(earlier => 0 < day - earlier < min_days) { return false }
      }
    }
  }

  true
}

pub fn Program.suits(self, shots: [Shot], child: Child) -> Bool {
  child.birthdays.all(born => @allows(shots, born))
}

pub fn Program.lacks(self, shots: [Shot], name: Str) -> Bool {
  @series.get(name) is some(series) and days_toward(shots, name).size < series.doses.size
}

pub fn Program.is_wanted(self, shots: [Shot], name: Str) -> Bool {
  @vaccines.any(
    vaccine => vaccine.name == name
      and not vaccine.card_only
      and vaccine.components.any(series => @lacks(shots, series))
  )
}

pub fn Program.can_give(self, child: Child, proposed: [Shot]) -> Bool {
  @suits(child.card + proposed, child)
    and every at, shot in proposed { @is_wanted(child.card + proposed[..at], shot.vaccine) }
}

pub fn Program.village(self) -> read Village {
  from self

  @villages.get("V") else panic("each program has it")
}

pub fn Village.has_clinic(self, day: Int) -> Bool {
  date = date_of(day)
  if @closed.has(date) { return false }
  if @dates.has(date) { return true }
  if not @weekdays.has(weekdays_from_today[(day - today).floor_mod(7)]) { return false }

  // Counts that weekday's turns in the month so far.
  @weeks?.has([0, 7, 14, 21, 28].count(back => date_of(day - back).month == date.month)) else true
}

pub fn Village.is_regular(self) -> Bool { not @weekdays.is_empty() }

// Regular days never run out, but any plan is over after 250 days and this many clinics.
const enough_clinics = 20

pub fn Village.clinic_days(self) -> List<Int> {
  var days = List<Int>(), day = today
  while day < today + 250 or @is_regular() and days.size < enough_clinics {
    if @has_clinic(day) { days.push(day) }
    day += 1
  }

  days
}

// Tables that were once drawn at random, and are kept for what they showed.
const kept_tables = embed "../../test/tables/model/"

pub fn kept_program(name: Str) -> Program {
  (_, source) = kept_tables.first_where(((file, _)) => file == "{name}.json")
    else panic("there are no tables named {name}")
  json.decode_strict<Program>(source) catch e { panic("{name} can't be read: {e}") }
}

pub fn on_card(vaccine: Str, days_ago: Int) -> Shot {
  Shot { vaccine, day: today - days_ago, is_on_card: true }
}

// Returns the birthdays of a child who is so many completed weeks old.
pub fn birthdays_at(weeks: Int) -> List<Int> {
  List.filled_by(7, extra => today - 7 * weeks - extra)
}

pub fn aged_days(days: Int, card: [Shot] = []) -> Child {
  Child { birthdays: [today - days], age: "{days}D", card }
}

pub fn aged_weeks(weeks: Int, card: [Shot] = []) -> Child {
  birthdays = birthdays_at(weeks).filter(day => card.all(shot => day <= shot.day))
  Child { birthdays, age: "{weeks}W", card }
}
