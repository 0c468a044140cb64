// Divides the tables' series into groups, none of which has any bearing on another for this child.
import ./card { Entry }
import ./tables { Name, Tables }

// Both the groups and the series in each are in the tables' order.
pub fn all_in(tables: Tables, entries: [Entry]) -> List<Set<Name>> {
  on_card = Set.of(entries.map(entry => entry.vaccine))
  var groups = List<Set<Name>>()
  for series, _ in tables.series {
    if groups.any(group => group.has(series)) { continue }
    linked = tables.linked_series(series, on_card)
    groups.push(Set.of(tables.series.keys().filter(name => linked.has(name))))
  }

  groups
}

// Some whole groups, as if the tables and the card had no other series.
pub data Share { tables: Tables, entries: List<Entry> }

pub fn Share.new(whole: Tables, entries: [Entry], series: Set<Name>) -> Share {
  tables = Tables {
    time_zone: whole.time_zone,
    max_age_days: whole.max_age_days,
    max_hold_days: whole.max_hold_days,
    series: whole.series.filter((name, _) => series.has(name)),
    vaccines: whole.vaccines.filter(vaccine => series.has_all(vaccine.components)),
    villages: Map(),  // There may be thousands, and the child's own has been found by now.
  }

  kept = entries.filter(entry => tables.vaccine(entry.vaccine) is not none)
  Share { tables, entries: kept }
}
