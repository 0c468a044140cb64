// The last check on what a reply proposes: that the child's series can all be finished afterward.
// The search isn't proved, so each way that it offers is followed to its end on a record.
import time { DayNumber }
import ./age { Birth }
import ./budget { Budget }
import ./clinic { Village }
import ./draft { Proposal }
import ./record { Dose, Record }
import ./referral { Referral }
import ./rules { are_wanted, follow_tables, is_too_old, lacks, need_no_grace }
import ./tables { Name, Tables }
import ./way { Goal }

// Unlike a List, it has no limit on its size, so two can always be joined.
spec data More { doses: List<Dose> }

// Whether, whichever birthday is the real one, more doses from `start` on would take each series to
// its end or to its own maximum age.
pub spec fn can_be_finished(
  tables: Tables,
  birth: Birth,
  doses: [Dose],
  village: Village,
  today: Int,
  start: Int,
) -> Bool {
  every born: DayNumber {
    if birth.earliest <= born <= birth.latest {
      any more: More {
        finishes(tables, Birth { earliest: born, latest: born }, doses, more, village, today, start)
      }
    }
  }
}

spec fn finishes(
  tables: Tables,
  birth: Birth,
  doses: [Dose],
  more: More,
  village: Village,
  today: Int,
  start: Int,
) -> Bool {
  follow_tables(tables, birth, doses + more.doses)
    and need_no_grace(tables, birth, doses + more.doses, doses.size)
    and are_wanted(tables, doses + more.doses, doses.size)
    and (every dose in more.doses { dose.day >= start and village.could_have_clinic_on(dose.day) })
    and are_all_over(tables, birth, doses + more.doses, village, today)
}

spec fn are_all_over(
  tables: Tables,
  birth: Birth,
  doses: [Dose],
  village: Village,
  today: Int,
) -> Bool {
  every series: Name {
    not lacks(tables, doses, series) or is_too_old(tables, birth, doses, series, village, today)
  }
}

// `after` has the proposed doses, of which the last is on `start`. `hint` is the way to try first.
pub fn check(
  after: Record,
  village: Village,
  today: DayNumber,
  start: DayNumber,
  hint: [Proposal],
  edit budget: Budget,
) fails Referral {
  claim if succeeds {
    can_be_finished(after.tables, after.birth, after.doses, village, today, start)
  }

  claim if fails :series_unclear(_) { after.birth.earliest < after.birth.latest }

  if left_unfinished(after, village, today, start, hint) is none { return }

  series = left_when_asked_again(after, village, today, start, edit budget) else return
  if after.birth.earliest == after.birth.latest { fail Referral.series_unfinished(series) }

  // A rough age can hide that a dose is in time for some birthdays, but held up by another series.
  for born in after.birth.earliest..(after.birth.latest + 1) {
    exact = after.knowing(born)
    if budget.search.is_spent()
        or left_when_asked_again(exact, village, today, start, edit budget) is not none {
      fail Referral.series_unclear(series)
    }
  }
}

fn left_when_asked_again(
  after: Record,
  village: Village,
  today: DayNumber,
  start: DayNumber,
  edit budget: Budget,
) -> Name? {
  claim if result is none {
    can_be_finished(after.tables, after.birth, after.doses, village, today, start)
  }

  var goal = Goal(after, village, start)
  found = goal.soonest_way(edit budget)
  left_unfinished(after, village, today, start, found.doses)
}

// Gives those of the doses that it can, and returns a series that they leave open.
fn left_unfinished(
  after: Record,
  village: Village,
  today: DayNumber,
  start: DayNumber,
  doses: [Proposal],
) -> Name? {
  claim if result is none {
    can_be_finished(after.tables, after.birth, after.doses, village, today, start)
  }

  var end = copy after
  for dose in doses {
    invariant draft.continues(end, after)
    invariant every given in end.doses[after.doses.size..] {
      given.day >= start and village.could_have_clinic_on(given.day)
    }

    if dose.day < start or village.next_chance(dose.day) != dose.day { continue }
    vaccine = after.tables.vaccine(dose.vaccine) else continue
    if draft.worth(end, vaccine) > 0 { _ = end.add(Dose { vaccine, day: dose.day }) }
  }

  if open_series(end, village, today) is some(series) { return series }

  spec more = More { doses: end.doses[after.doses.size..] }
  prove identical(after.doses + more.doses, end.doses)
  prove finishes(after.tables, after.birth, after.doses, more, village, today, start)
  prove every born: DayNumber {
    if after.birth.earliest <= born <= after.birth.latest {
      finishes(
        after.tables,
        Birth { earliest: born, latest: born },
        after.doses,
        more,
        village,
        today,
        start,
      )
    }
  }

  none
}

fn open_series(end: Record, village: Village, today: DayNumber) -> Name? {
  claim if result is none {
    are_all_over(end.tables, end.birth, end.doses, village, today)
  }

  for series, _ in end.tables.series {
    if end.needs(series) and way.age_at_next_chance(end, village, today, series) != :too_old {
      return series
    }
  }

  none
}

// Series that can be finished after some visits could be finished before them, by way of those.
pub proof fn could_be_finished_before(
  tables: Tables,
  birth: Birth,
  doses: [Dose],
  visits: [Dose],
  village: Village,
  today: Int,
  start: Int,
) {
  require can_be_finished(tables, birth, doses + visits, village, today, start), today <= start
  require need_no_grace(tables, birth, doses + visits, doses.size)
  require are_wanted(tables, doses + visits, doses.size)
  require every dose in visits { dose.day >= today and village.is_clinic_day(dose.day) }
  claim can_be_finished(tables, birth, doses, village, today, today)

  prove every born: DayNumber {
    every more: More {
      exact = Birth { earliest: born, latest: born }
      if birth.earliest <= born <= birth.latest
          and finishes(tables, exact, doses + visits, more, village, today, start) {
        finishes(tables, exact, doses, More { doses: visits + more.doses }, village, today, today)
      }
    }
  }
}

// A series that's past its maximum age stays so.
pub proof fn can_be_finished_later(
  tables: Tables,
  birth: Birth,
  doses: [Dose],
  village: Village,
  today: Int,
  start: Int,
) {
  require can_be_finished(tables, birth, doses, village, today, start), today <= start
  claim can_be_finished(tables, birth, doses, village, start, start)
}
