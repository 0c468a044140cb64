// The vaccination program's tables, as its operator writes them in JSON.
import json { Json }
import tzdata
import zone
import ./clinic { Village }

const max_name_size = 16

// These bound a reply's size and its cost.
const max_entries = 100  // series, vaccines, and doses in all
const max_links = 10     // a vaccine's components, and the series that one is kept apart from

// A name is one word that's easy to type on a phone, and can't be taken for a date or an age.
pub fn is_name(word: Str) -> Bool {
  1 <= word.size <= max_name_size
    and word[0] is 'A'..='Z'
    and word.bytes.all(byte => byte is 'A'..='Z' | '0'..='9' | '-')
}

pub type Name = Text
  where is_name(it), "must be 1 to 16 capital letters, digits or hyphens, and begin with a letter"

pub type ZoneName = Text where tzdata.load(it) is not none, "must be a zone such as Africa/Nairobi"

pub type Days = Int where 0 <= it <= 50_000  // longer than anyone lives
pub type GraceDays = Int where 0 <= it <= 7

// When one dose of a series may be given. Each limit includes its own day.
pub data DoseRule {
  min_age_days: Days,
  min_interval_days: Days = 0,  // since the series' previous dose
  max_age_days: Days? = none,
}

// Returns the rule for a dose that may be so many days early, though never before birth.
pub fn DoseRule.eased_by(self, grace: GraceDays) -> DoseRule {
  DoseRule {
    ..self,
    min_age_days: max(@min_age_days - grace, 0),
    min_interval_days: max(@min_interval_days - grace, 0),
  }
}

// The doses that a child needs against one disease, or against several that always go together.
pub data Series {
  doses: List<DoseRule>,
  extra: DoseRule? = none,  // the rule for any further dose, if one is allowed at all

  // How long a dose has to wait after one of another series, unless they're given on the same day.
  min_days_after: Map<Name, Days> = Map(),
}

pub data Vaccine {
  name: Name,
  components: Set<Name>,    // the series that a dose counts toward
  card_only: Bool = false,  // It counts on a card, but is never proposed.
}

pub data Tables is Json {
  title: Text = "",
  time_zone: ZoneName,
  max_age_days: Days,           // the oldest child that the tables cover
  max_hold_days: Days,          // how much later a dose may come, if that saves a visit
  partial_plans: Bool = false,  // whether the other series are planned when some are in doubt
  grace_days: GraceDays = 0,    // how early a dose on a card may be, and still count
  series: Map<Name, Series>,
  vaccines: List<Vaccine>,  // in order of preference
  villages: Map<Name, Village>,
}

pub fn Tables.zone(self) -> zone.Zone {
  tzdata.load(@time_zone) else panic("a ZoneName is in the database")
}

pub fn Tables.vaccine(self, name: Str) -> read Vaccine? {
  from self

  @vaccines.first_where(vaccine => vaccine.name == name)
}

// Returns the series, and all that its doses can bear on, through a combined vaccine or spacing.
// A vaccine that isn't offered counts only if it's in `on_card`.
pub fn Tables.linked_series(self, series: Name, on_card: Set<Name> = Set()) -> Set<Name> {
  var linked = Set<Name>(), at = 0
  linked.add(series)
  while at < linked.size {
    name = copy linked.key_at(at)
    for vaccine in @vaccines {
      if (not vaccine.card_only or on_card.has(vaccine.name)) and vaccine.components.has(name) {
        linked.add_all(vaccine.components)
      }
    }

    if @series.get(name) is some(rules) { linked.extend(rules.min_days_after.keys()) }
    at += 1
  }

  linked
}

// Returns the rule for the dose that follows `doses_given` others, or none if it isn't allowed.
pub fn Series.rule_after(self, doses_given: Size) -> DoseRule? {
  if doses_given < @doses.size { @doses[doses_given] } else { @extra }
}

pub data Mistake { reason: LogLine }

pub Mistake is Shown {
  fn text(self) -> LogLine { @reason }
}

// An unknown key is always refused, since a misspelled rule would otherwise go unapplied.
pub fn parse(source: [u8]) -> Tables {
  tables = json.decode_strict<Tables>(source) catch e { fail Mistake { reason: explanation(e) } }
  check_size(tables)
  for name, series in tables.series { check_series(tables, name, series) }
  for vaccine in tables.vaccines { check_vaccine(tables, vaccine) }
  for name, series in tables.series { check_spacing(tables, name, series) }

  tables
}

// An error's own text has * for the name of a village or a series, since a key could be private.
// These aren't, and the operator needs them.
fn explanation(error: json.Error) -> LogLine {
  (path, line) = error.logged_path().cut(',')
  if not path.has('*') { return "{error}" }
  place = if line is some(text) { "{error.path},{text}" } else { copy error.path }
  "{place}: {error.reason}"
}

fn check_size(tables: Tables) {
  doses = tables.series.values().flat_map(series => series.doses).size
  sizes = [doses, tables.series.size, tables.vaccines.size]
  if sizes.any(size => size > max_entries) {
    fail Mistake { reason: "there are over {max_entries} series, doses or vaccines" }
  }
}

fn check_series(tables: Tables, name: Str, series: Series) {
  for doses_given in 0..=max(series.doses.size, 1) {
    rule = series.rule_after(doses_given) else continue
    if doses_given > 0 and rule.min_interval_days == 0 {
      fail Mistake { reason: "dose {doses_given + 1} of {name} needs a min_interval_days" }
    }

    if rule.max_age_days is some(max_age) and max_age < rule.min_age_days {
      fail Mistake {
        reason: "dose {doses_given + 1} of {name} has its maximum age below its minimum",
      }
    }
  }

  is_offered =
    tables.vaccines.any(vaccine => not vaccine.card_only and vaccine.components.has(name))
  if not series.doses.is_empty() and not is_offered {
    fail Mistake { reason: "no vaccine is offered for {name}" }
  }
}

fn check_vaccine(tables: Tables, vaccine: Vaccine) {
  if tables.vaccines.count(other => other.name == vaccine.name) > 1 {
    fail Mistake { reason: "two vaccines are named {vaccine.name}" }
  }

  if vaccine.components.is_empty() {
    fail Mistake { reason: "vaccine {vaccine.name} has no components" }
  }

  check_series_names(tables, vaccine.name, vaccine.components.keys())
}

// A rule that's written for one order only would let the other order through, so both are needed.
fn check_spacing(tables: Tables, name: Str, series: Series) {
  check_series_names(tables, name, series.min_days_after.keys())
  for other, _ in series.min_days_after {
    if other == name {
      fail Mistake { reason: "series {name} can't be kept apart from itself" }
    }

    if tables.series.get(other)?.min_days_after.get(name) is none {
      fail Mistake { reason: "series {other} needs a min_days_after for {name}" }
    }
  }
}

fn check_series_names(tables: Tables, owner: Str, names: [Name]) {
  if names.size > max_links {
    fail Mistake { reason: "in {owner}, over {max_links} series are named" }
  }

  for name in names {
    if not tables.series.has(name) { fail Mistake { reason: "in {owner}, {name} isn't a series" } }
  }
}
