// Sets aside each group of series that would get the child referred by itself.
import time { DayNumber }
import ./age { Birth }
import ./calendar
import ./card { Entry }
import ./clinic { Village }
import ./group { Share }
import ./referral { Referral }
import ./tables { Name, Tables }
import ./way { Budget }

// A group that's set aside.
pub data Doubt { series: List<Name>, reason: Text }

pub data Split { doubts: List<Doubt>, rest: Share }

// Returns none if no group is in doubt, if all are, or if the steps run out. `birth` has to be
// narrowed by the whole card already, since a group sees only its own doses.
pub fn split(
  tables: Tables,
  birth: Birth,
  entries: [Entry],
  village: Village,
  today: DayNumber,
) -> Split? {
  groups = group.all_in(tables, entries)
  if groups.size == 1 { return none }

  var doubts = List<Doubt>(), rest = Set<Name>(), steps = List<Int>()
  for series in groups {
    // With a budget of its own, a group is never blamed for the steps that another used up.
    var budget = Budget()
    match referral_for(Share(tables, entries, series), birth, village, today, edit budget) {
      some(reason) => doubts.push(Doubt { series: series.keys(), reason: reason.explanation() })
      none => rest.add_all(series)
    }

    steps.push(budget.spent_in_all())
    if are_too_many(steps) { return none }
  }

  if doubts.is_empty() or rest.is_empty() { return none }
  Split { doubts, rest: Share(tables, entries, rest) }
}

// One group may be as hard as it likes, and the others share one search's steps between them. So
// more groups can't multiply the time.
fn are_too_many(steps_by_group: [Int]) -> Bool {
  steps_by_group.sum() - (steps_by_group.max() else 0) > way.max_steps
}

fn referral_for(
  share: Share,
  birth: Birth,
  village: Village,
  today: DayNumber,
  edit budget: Budget,
) -> Referral? {
  history = card.read(share.tables, birth, share.entries, today) catch e { return e }
  calendar.check(history, village, today, edit budget) catch e { return e }
  none
}
