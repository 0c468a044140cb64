// Sets aside each group of series that would get the child referred by itself.
import time { DayNumber }
import ./age { Birth }
import ./budget { Stages }
import ./card { Entry }
import ./clinic { Village }
import ./group { Share }
import ./outline
import ./referral { Referral }
import ./rough
import ./tables { Name, Tables }
import ./way

// A group that's set aside.
pub data Doubt { series: List<Name>, reason: Text }

pub data Split { doubts: List<Doubt>, rest: Share }

// Each series is either planned or referred, and nothing joins the two kinds.
pub spec fn is_split(whole: Tables, on_card: [List<u8>], doubts: [Doubt], planned: Tables) -> Bool {
  group.is_cut_from(planned, whole)
    and group.stands_apart(planned, whole, on_card)
    and (every doubt in doubts { not doubt.reason.has('\n') })
    and every series, _ in whole.series {
      planned.series.has(series) != any doubt in doubts { doubt.series.has(series) }
    }
}

// Returns none if no group is in doubt, if all are, or if the steps run out. `birth` has to be
// narrowed by the whole card already, since a group sees only its own doses.
pub fn split(
  tables: Tables,
  birth: Birth,
  entries: [Entry],
  village: Village,
  today: DayNumber,
) -> Split? {
  claim if result is some(found) { found.doubts.size > 0 }
  claim if result is some(found) {
    is_split(tables, entries.map(entry => entry.vaccine.bytes), found.doubts, found.rest.tables)
  }

  claim if result is some(found) {
    identical(
      found.rest.entries,
      entries.filter(entry => group.has_vaccine(found.rest.tables, entry.vaccine)),
    )
  }

  groups = group.all_in(tables, entries)
  if groups.size == 1 { return none }

  var referred = List<(Share, Referral)>(), steps = List<Size>()
  for series in groups {
    // With budgets of its own, a group is never blamed for the steps that another used up.
    var stages = Stages {}
    share = Share(tables, entries, series)
    if referral_for(share, birth, village, today, edit stages) is some(reason) {
      referred.push((share, reason))
    }

    steps.push(stages.steps())
    if budget.are_too_many(steps) { return none }
  }

  sharing = referred.count(each => rough.may_be_lifted(each.1))
  doubts = referred.map(((share, reason)) => Doubt {
    series: share.tables.series.keys(),
    reason: rough.reason_to_give(
      reason, share.tables, birth, share.entries, village, today, sharing,
    ).explanation(),
  })

  others = tables.series.keys().filter(name => not doubts.any(doubt => doubt.series.has(name)))
  if doubts.is_empty() or others.is_empty() { return none }
  rest = Share(tables, entries, Set.of(others))
  if not rest.is_whole_groups(tables, entries) { panic("a group bears on no other") }
  Split { doubts, rest }
}

fn referral_for(
  share: Share,
  birth: Birth,
  village: Village,
  today: DayNumber,
  edit stages: Stages,
) -> Referral? {
  history = card.read(share.tables, birth, share.entries, today) catch e { return e }
  soonest = way.soonest(history, village, today, edit stages.soonest)
  _ = outline.decide(history, village, today, soonest, edit stages) catch e { return e }
  none
}
