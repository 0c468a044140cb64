// The vaccination program's tables, as its operator writes them in JSON.
import json { Json }
import tzdata
import zone
import ./clinic { Village }

const max_name_size = 16

// The most series, vaccines, spacing rules and doses in all. It bounds a reply's size and its cost.
const max_entries = 100

// A name is one word that's easy to type on a phone, and can't be taken for a date or an age.
pub fn is_name(word: Str) -> Bool {
  1 <= word.size <= max_name_size
    and word[0] is 'A'..='Z'
    and word.bytes.all(byte => byte is 'A'..='Z' | '0'..='9' | '-')
}

pub type Name = Text
  where is_name(it), "must be 1 to 16 capital letters, digits or hyphens, and begin with a letter"

pub type ZoneName = Text where tzdata.load(it) is not none, "must be a zone such as Africa/Nairobi"

pub type Days = Int where 0 <= it <= 50_000  // longer than anyone lives

// When one dose of a series may be given. Each limit includes its own day.
pub data DoseRule {
  min_age_days: Days,
  min_interval_days: Days = 0,  // since the series' previous dose
  max_age_days: Days? = none,
}

// The doses that a child needs against one disease, or against several that always go together.
pub data Series {
  doses: List<DoseRule>,
  extra: DoseRule? = none,  // the rule for any further dose, if one is allowed at all
}

pub data Vaccine {
  name: Name,
  components: List<Name>,   // the series that a dose counts toward
  card_only: Bool = false,  // It counts on a card, but is never proposed.
}

// Doses of these two series go on the same day, or else at least this far apart.
pub data Spacing { between: (Name, Name), min_days: Days }

pub data Tables is Json {
  title: Text = "",
  time_zone: ZoneName,
  max_age_days: Days,   // the oldest child that the tables cover
  max_hold_days: Days,  // how much later a dose may come, if that saves a visit
  series: Map<Name, Series>,
  vaccines: List<Vaccine>,  // in order of preference
  spacing: List<Spacing>,
  villages: Map<Name, Village>,
}

pub fn Tables.zone(self) -> zone.Zone {
  tzdata.load(@time_zone) else panic("a ZoneName is in the database")
}

pub fn Tables.vaccine(self, name: Str) -> read Vaccine? {
  from self

  @vaccines.first_where(vaccine => vaccine.name == name)
}

// Returns the rule for the dose that follows `doses_given` others, or none if it isn't allowed.
pub fn Series.rule_after(self, doses_given: Size) -> DoseRule? {
  if doses_given < @doses.size { @doses[doses_given] } else { @extra }
}

// Returns the series that this rule keeps apart from `series`, if it's about that one at all.
pub fn Spacing.partner_of(self, series: Name) -> read Name? {
  from self

  if @between.0 == series { return @between.1 }
  if @between.1 == series { return @between.0 }
  none
}

pub data Mistake { reason: LogLine }

pub Mistake is Shown {
  fn text(self) -> LogLine { @reason }
}

// An unknown key is always refused, since a misspelled rule would otherwise go unapplied.
pub fn parse(source: [u8]) -> Tables {
  tables = json.decode_strict<Tables>(source) catch e { fail Mistake { reason: "{e}" } }
  check_size(tables)
  for name, series in tables.series { check_series(tables, name, series) }
  for vaccine in tables.vaccines { check_vaccine(tables, vaccine) }
  for spacing in tables.spacing {
    check_series_names(tables, "spacing", [spacing.between.0, spacing.between.1])
  }

  tables
}

fn check_size(tables: Tables) {
  doses = tables.series.values().sum(series => series.doses.size)
  sizes = [doses, tables.series.size, tables.vaccines.size, tables.spacing.size]
  if sizes.any(size => size > max_entries) {
    fail Mistake { reason: "there are over {max_entries} series, doses, vaccines or spacing rules" }
  }
}

fn check_series(tables: Tables, name: Str, series: Series) {
  for doses_given in 0..=max(series.doses.size, 1) {
    rule = series.rule_after(doses_given) else continue
    if doses_given > 0 and rule.min_interval_days == 0 {
      fail Mistake { reason: "dose {doses_given + 1} of {name} needs a min_interval_days" }
    }

    if rule.max_age_days is some(max_age) and max_age < rule.min_age_days {
      fail Mistake {
        reason: "dose {doses_given + 1} of {name} has its maximum age below its minimum",
      }
    }
  }

  is_offered =
    tables.vaccines.any(vaccine => not vaccine.card_only and vaccine.components.has(name))
  if not series.doses.is_empty() and not is_offered {
    fail Mistake { reason: "no vaccine is offered for {name}" }
  }
}

fn check_vaccine(tables: Tables, vaccine: Vaccine) {
  if tables.vaccines.count(other => other.name == vaccine.name) > 1 {
    fail Mistake { reason: "two vaccines are named {vaccine.name}" }
  }

  if vaccine.components.is_empty() {
    fail Mistake { reason: "vaccine {vaccine.name} has no components" }
  }

  check_series_names(tables, vaccine.name, vaccine.components)
}

fn check_series_names(tables: Tables, owner: Str, names: [Name]) {
  for at, name in names {
    if not tables.series.has(name) { fail Mistake { reason: "in {owner}, {name} isn't a series" } }
    if names[..at].has(name) { fail Mistake { reason: "in {owner}, {name} is named twice" } }
  }
}
