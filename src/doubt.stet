// Sets aside each group of series that would get the child referred by itself.
import time { DayNumber }
import ./age { Birth }
import ./calendar
import ./card { Entry }
import ./clinic { Village }
import ./group { Share }
import ./tables { Name, Tables }

// A group that's set aside.
pub data Doubt { series: List<Name>, reason: Text }

pub data Split { doubts: List<Doubt>, rest: Share }

// Returns none unless some groups are in doubt and others aren't. `birth` has to be narrowed by the
// whole card already, since a group sees only its own doses.
pub fn split(
  tables: Tables,
  birth: Birth,
  entries: [Entry],
  village: Village,
  today: DayNumber,
) -> Split? {
  var doubts = List<Doubt>(), rest = Set<Name>()
  for series in group.all_in(tables, entries) {
    share = Share(tables, entries, series)
    _ = calendar.make(
      card.read(share.tables, birth, share.entries, today),
      village,
      today,
    ) catch e {
      doubts.push(Doubt { series: series.keys(), reason: e.explanation() })
      continue
    }

    rest.add_all(series)
  }

  if doubts.is_empty() or rest.is_empty() { return none }
  Split { doubts, rest: Share(tables, entries, rest) }
}
