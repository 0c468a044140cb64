// Sets aside each group of series that would get the child referred by itself.
import time { DayNumber }
import ./age { Birth }
import ./calendar
import ./card { Entry }
import ./clinic { Village }
import ./group { Share }
import ./referral { Referral }
import ./rough
import ./tables { Name, Tables }
import ./way { Budget }

// A group that's set aside.
pub data Doubt { series: List<Name>, reason: Text }

pub data Split { doubts: List<Doubt>, rest: Share }

// Each series is either planned or referred, and nothing joins the two kinds.
pub spec fn is_split(whole: Tables, on_card: [List<u8>], doubts: [Doubt], planned: Tables) -> Bool {
  group.is_cut_from(planned, whole)
    and group.stands_apart(planned, whole, on_card)
    and (every doubt in doubts { not doubt.reason.has('\n') })
    and every series, _ in whole.series {
      planned.series.has(series) != any doubt in doubts { doubt.series.has(series) }
    }
}

// Returns none if no group is in doubt, if all are, or if the steps run out. `birth` has to be
// narrowed by the whole card already, since a group sees only its own doses.
pub fn split(
  tables: Tables,
  birth: Birth,
  entries: [Entry],
  village: Village,
  today: DayNumber,
) -> Split? {
  claim if result is some(found) {
    is_split(tables, entries.map(entry => entry.vaccine.bytes), found.doubts, found.rest.tables)
  }

  claim if result is some(found) {
    identical(
      found.rest.entries,
      entries.filter(entry => group.has_vaccine(found.rest.tables, entry.vaccine)),
    )
  }

  groups = group.all_in(tables, entries)
  if groups.size == 1 { return none }

  var referred = List<(Share, Referral)>(), steps = List<Size>()
  for series in groups {
    // With a budget of its own, a group is never blamed for the steps that another used up.
    var budget = Budget()
    share = Share(tables, entries, series)
    if referral_for(share, birth, village, today, edit budget) is some(reason) {
      referred.push((share, reason))
    }

    steps.push(budget.spent_in_all())
    if are_too_many(steps) { return none }
  }

  // The groups share the steps for trying birthdays, evenly, so that none can use up another's.
  steps_each = way.max_steps / max(referred.count(each => rough.may_be_lifted(each.1)), 1)
  doubts = referred.map(((share, reason)) => Doubt {
    series: share.tables.series.keys(),
    reason: rough.reason_to_give(
      reason, share.tables, birth, share.entries, village, today, steps_each,
    ).explanation(),
  })

  others = tables.series.keys().filter(name => not doubts.any(doubt => doubt.series.has(name)))
  if doubts.is_empty() or others.is_empty() { return none }
  rest = Share(tables, entries, Set.of(others))
  if not rest.is_whole_groups(tables, entries) { panic("a group bears on no other") }
  Split { doubts, rest }
}

// One group may be as hard as it likes, and the others share one search's steps between them. So
// more groups can't multiply the time.
fn are_too_many(steps_by_group: [Size]) -> Bool {
  steps_by_group.sum(steps => i128(steps)) - (steps_by_group.max() else 0) > way.max_steps
}

fn referral_for(
  share: Share,
  birth: Birth,
  village: Village,
  today: DayNumber,
  edit budget: Budget,
) -> Referral? {
  history = card.read(share.tables, birth, share.entries, today) catch e { return e }
  calendar.check(history, village, today, edit budget) catch e { return e }
  none
}
