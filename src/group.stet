// Divides the tables' series into groups, none of which has any bearing on another for this child.
import ./card { Entry }
import ./record { Dose, Record }
import ./rules { days_toward, is_safe_and_wanted, is_wanted, may_follow }
import ./tables { Name, Tables, Vaccine }

// Both the groups and the series in each are in the tables' order.
pub fn all_in(tables: Tables, entries: [Entry]) -> List<Set<Name>> {
  on_card = Set.of(entries.map(entry => entry.vaccine))
  var groups = List<Set<Name>>()
  for series, _ in tables.series {
    if groups.any(group => group.has(series)) { continue }
    linked = tables.linked_series(series, on_card)
    groups.push(Set.of(tables.series.keys().filter(name => linked.has(name))))
  }

  groups
}

// Some whole groups, as if the tables and the card had no other series.
pub data Share { tables: Tables, entries: List<Entry> }

pub fn Share.new(whole: Tables, entries: [Entry], series: Set<Name>) -> Share {
  claim is_cut_from(result.tables, whole)
  claim every name: Name {
    result.tables.series.has(name) == (whole.series.has(name) and series.has(name))
  }

  claim identical(
    result.entries,
    entries.filter(entry => has_vaccine(result.tables, entry.vaccine)),
  )

  tables = Tables {
    time_zone: whole.time_zone,
    max_age_days: whole.max_age_days,
    max_hold_days: whole.max_hold_days,
    grace_days: whole.grace_days,
    series: whole.series.filter((name, _) => series.has(name)),
    vaccines: whole.vaccines.filter(vaccine => series.has_all(vaccine.components)),
    villages: Map(),  // There may be thousands, and the child's own has been found by now.
  }

  kept = entries.filter(entry => tables.vaccine(entry.vaccine) is not none)
  Share { tables, entries: kept }
}

pub spec fn has_vaccine(tables: Tables, name: [u8]) -> Bool {
  any vaccine in tables.vaccines { vaccine.name == name }
}

// Whether `part` has some of the whole tables' series, unchanged, and some of their vaccines.
pub spec fn is_cut_from(part: Tables, whole: Tables) -> Bool {
  part.max_age_days == whole.max_age_days
    and part.max_hold_days == whole.max_hold_days
    and part.grace_days == whole.grace_days
    and (every name, rules in part.series {
      whole.series.get(name) is some(own) and identical(own, rules)
    })
    and every vaccine in part.vaccines { whole.vaccines.has(vaccine) }
}

// Whether the child may have had this vaccine, or may be given it. `on_card` has the card's names.
spec fn is_possible(whole: Tables, on_card: [List<u8>], vaccine: Vaccine) -> Bool {
  whole.vaccines.has(vaccine) and (not vaccine.card_only or on_card.has(vaccine.name))
}

// Whether no spacing rule, and no possible vaccine, joins the part's series to any other.
pub spec fn stands_apart(part: Tables, whole: Tables, on_card: [List<u8>]) -> Bool {
  (every name, rules in whole.series {
    every other, _ in rules.min_days_after { part.series.has(name) == part.series.has(other) }
  })
    and every vaccine in whole.vaccines {
      every series in vaccine.components {
        not is_possible(whole, on_card, vaccine)
          or part.series.has(series) == part.vaccines.has(vaccine)
      }
    }
}

// The search for groups isn't proved, so this checks what it found.
pub fn Share.is_whole_groups(self, whole: Tables, entries: [Entry]) -> Bool {
  claim if result {
    stands_apart(@tables, whole, entries.map(entry => entry.vaccine.bytes))
  }

  whole.series.all((name, rules) => {
    rules.min_days_after.all((other, _) => @tables.series.has(name) == @tables.series.has(other))
  })
    and whole.vaccines.all(vaccine => {
      is_kept = @tables.vaccines.has(vaccine)
      vaccine.components.all(series => @tables.series.has(series) == is_kept)
        or vaccine.card_only and not entries.any(entry => entry.vaccine == vaccine.name)
    })
}

// The harm that must never happen. `truth` is all that the child has really had before a proposed
// dose. It agrees with the record on the planned series' vaccines, and has any doses at all, on any
// days, of the others that are offered or on the card. By the whole tables, the proposed dose is
// still allowed and needed.
pub proof fn no_doubt_is_guessed_past(
  whole: Tables,
  on_card: [List<u8>],
  history: Record,
  proposed: [Dose],
  at: Size,
  truth: [Dose],
) {
  require is_cut_from(history.tables, whole), stands_apart(history.tables, whole, on_card)
  require is_safe_and_wanted(history, proposed), at < proposed.size
  require every dose in truth { is_possible(whole, on_card, dose.vaccine) }
  require identical(seen_by(history.tables, truth), history.doses + proposed[..at])
  claim may_follow(whole, history.birth, truth, proposed[at], grace: 0)
  claim is_wanted(whole, truth, proposed[at].vaccine)

  (part, seen) = (history.tables, history.doses + proposed[..at])
  prove identical((history.doses + proposed)[..history.doses.size + at], seen)
  prove may_follow(part, history.birth, seen, proposed[at], grace: 0)
    and is_wanted(part, seen, proposed[at].vaccine)
  prove every series: Name {
    if part.series.has(series) { days_toward(truth, series) == days_toward(seen, series) }
  } by {
    others_count_for_nothing(part, whole, on_card, truth, series)
  }
}

spec fn seen_by(part: Tables, doses: [Dose]) -> [Dose] {
  doses.filter(dose => part.vaccines.has(dose.vaccine))
}

proof fn others_count_for_nothing(
  part: Tables,
  whole: Tables,
  on_card: [List<u8>],
  truth: [Dose],
  series: Name,
) {
  require stands_apart(part, whole, on_card), part.series.has(series)
  require every dose in truth { is_possible(whole, on_card, dose.vaccine) }
  claim days_toward(truth, series) == days_toward(seen_by(part, truth), series)

  if truth.size > 0 {
    (before, last) = (truth[..truth.size - 1], truth[truth.size - 1])
    others_count_for_nothing(part, whole, on_card, before, series)
    prove is_possible(whole, on_card, last.vaccine)
    prove if last.vaccine.components.has(series) { part.vaccines.has(last.vaccine) }
  }
}
