// Puts a child's remaining doses on the village's clinic days.
part wait

import time { DayNumber }
import ./budget { Budget, Stages }
import ./clash
import ./clinic { Village }
import ./draft { Draft, Proposal }
import ./finish { can_be_finished }
import ./record { Dose, Record }
import ./referral { Referral }
import ./rules {
  are_in_order, are_wanted, days_toward, follow_tables, is_too_old, lacks, need_no_grace, visits_in,
}
import ./tables { Name, Vaccine }
import ./way { Goal, Soonest, Way }

// The most plans that are tried for one child, so that the largest tables still answer in seconds.
const max_attempts = 50

pub data Calendar {
  due_today: List<Dose>,  // what could be given now, whether or not there's a clinic
  doses: List<Dose>,      // in order of their days
  too_old: List<Name>,    // series that the child is too old to finish
  undated: List<Name>,    // series that go on after the village's clinic days run out
}

pub spec fn is_safe_and_wanted(history: Record, proposed: [Dose]) -> Bool {
  follow_tables(history.tables, history.birth, history.doses + proposed)
    and need_no_grace(history.tables, history.birth, history.doses + proposed, history.doses.size)
    and are_wanted(history.tables, history.doses + proposed, history.doses.size)
}

pub spec fn spoils_nothing(
  history: Record,
  proposed: [Dose],
  village: Village,
  today: Int,
) -> Bool {
  start = proposed.last()?.day else today
  can_be_finished(history.tables, history.birth, history.doses + proposed, village, today, start)
}

// Returns what's left of the visits, once each due vaccine is crossed off the first that lists it.
pub spec fn crossed_off(visits: [Dose], due: [Dose]) -> [Dose] {
  claim result.size <= visits.size

  last = due.last() else return visits
  left = crossed_off(visits, due[..due.size - 1])
  at = left.find_where(dose => dose.vaccine.name == last.vaccine.name) else return left
  left[..at] + left[at + 1..]
}

// Whether a worker can give all that's due, and then what's left of the visits. The series are
// judged as they stand on the day of the last of those doses.
pub spec fn is_one_plan(
  history: Record,
  due: [Dose],
  visits: [Dose],
  village: Village,
  today: Int,
) -> Bool {
  followed = due + crossed_off(visits, due)
  is_safe_and_wanted(history, followed)
    and spoils_nothing(history, followed, village, followed.last()?.day else today)
}

// A calendar is the soonest one, or else has fewer visits, and no needed dose is held too long.
spec fn holds_are_fair(history: Record, planned: [Dose], soonest: [Dose]) -> Bool {
  is_soonest = planned.size == soonest.size and every at, dose in planned {
    dose.vaccine.name == soonest[at].vaccine.name and dose.day == soonest[at].day
  }

  is_within_hold(history, planned, soonest)
    and (is_soonest or visits_in(planned) < visits_in(soonest))
}

spec fn is_within_hold(history: Record, planned: [Dose], soonest: [Dose]) -> Bool {
  every series, rules in history.tables.series {
    days = days_toward(history.doses + planned, series)
    every at, day in days_toward(history.doses + soonest, series) {
      at >= rules.doses.size or at < days.size and days[at] - day <= history.tables.max_hold_days
    }
  }
}

spec fn soonest_doses(history: Record, village: Village, today: DayNumber) -> List<Proposal> {
  var budget = Budget()
  soonest = way.soonest(history, village, today, edit budget)
  soonest.way.doses
}

pub fn make(history: Record, village: Village, today: DayNumber) -> Calendar fails Referral {
  claim if succeeds {
    is_safe_and_wanted(history, result.due_today) and is_safe_and_wanted(history, result.doses)
  }

  claim if succeeds {
    every dose in result.due_today { dose.day == today }
  }

  claim if succeeds {
    every dose in result.doses { dose.day >= today and village.is_clinic_day(dose.day) }
  }

  claim if succeeds { are_in_order(result.doses) }

  claim if succeeds {
    every series in result.too_old {
      is_too_old(
        history.tables,
        history.birth,
        history.doses + result.doses,
        series,
        village,
        today,
      )
    }
  }

  claim if succeeds {
    soonest = Draft(history, village, today).after(soonest_doses(history, village, today))
    holds_are_fair(history, result.doses, soonest.planned())
  }

  claim if succeeds {
    spoils_nothing(history, result.due_today, village, today)
      and spoils_nothing(history, result.doses, village, today)
  }

  claim if succeeds {
    is_one_plan(history, result.due_today, result.doses, village, today)
  }

  // An exact age is never called rough.
  claim if fails :series_unclear(_) { history.birth.earliest < history.birth.latest }

  // A series is named just if the calendar leaves it unfinished.
  claim if succeeds {
    every series: Name {
      lacks(history.tables, history.doses + result.doses, series)
        == (result.too_old.has(series) or result.undated.has(series))
    }
  }

  var stages = Stages {}
  soonest = way.soonest(history, village, today, edit stages.soonest)
  Outline { plan: unwaited, usual_due } = outline(history, village, today, soonest, edit stages)
  start = Draft(history, village, today)
  plan = with_waits(start, unwaited, start.after(soonest.way.doses), soonest.goal) else unwaited

  prove identical(plan.card, history)
    and identical(plan.record.doses, history.doses + plan.planned())
  (too_old, undated) = unfinished_series(plan)
  doses = copy plan.planned()
  Calendar { due_today: clash.avoid(plan, soonest.goal, usual_due), doses, too_old, undated }
}

// Returns the series that the child is too old for, and the others that the plan leaves unfinished.
fn unfinished_series(plan: Draft) -> (List<Name>, List<Name>) {
  spec end = plan.record
  claim every series in result.0 {
    is_too_old(end.tables, end.birth, end.doses, series, plan.village, plan.today)
  }

  claim every series: Name {
    lacks(end.tables, end.doses, series) == (result.0.has(series) or result.1.has(series))
  }

  var too_old = List<Name>(), undated = List<Name>()
  for series, _ in plan.record.tables.series {
    match outcome(plan, series) {
      :finished => {}
      :too_old => too_old.push(series)
      :age_unclear | :blocked | :waiting => undated.push(series)
    }
  }

  (too_old, undated)
}

// A calendar before any waits, and before the check for a clash. Neither ever refers a child.
pub data Outline { plan: Draft, usual_due: List<Dose> }

// Returns the outline that follows from the child's `soonest` way, or else refers the child.
pub fn outline(
  history: Record,
  village: Village,
  today: DayNumber,
  soonest: Soonest,
  edit stages: Stages,
) -> Outline fails Referral {
  from history, village

  plan = plan_visits(Draft(history, village, today), soonest.goal, soonest.way, edit stages.holds)
  for series, _ in history.tables.series {
    match outcome(plan, series) {
      :age_unclear => fail Referral.series_unclear(series)
      :blocked if soonest.way.spoiled.has(series) => fail Referral.series_unfinished(series)
      :finished | :too_old | :blocked | :waiting => {}
    }
  }

  // A dead end that lies after the last clinic day is named only if nothing comes up before it.
  refer_if_spoiled(soonest.way)

  due = if village.next_chance(today) == today {
    copy soonest.way
  } else {
    soonest.goal.way_from_today(edit stages.due)
  }

  refer_if_spoiled(due)

  last = plan.planned().last()?.day else today
  finish.check(plan.record, village, today, last, soonest.way.doses, edit stages.after_visits)
  usual_due = due_on(history, village, today, due, edit stages.after_due)
  Outline { plan, usual_due }
}

fn refer_if_spoiled(found: Way) fails Referral {
  if found.spoiled.first() is some(series) { fail Referral.series_unfinished(series) }
}

fn due_on(
  history: Record,
  village: Village,
  day: DayNumber,
  found: Way,
  edit budget: Budget,
) -> List<Dose> fails Referral {
  from history
  claim if succeeds {
    is_safe_and_wanted(history, result) and every dose in result { dose.day == day }
  }

  claim if succeeds { spoils_nothing(history, result, village, day) }
  claim if fails :series_unclear(_) { history.birth.earliest < history.birth.latest }

  var after = copy history
  draft.give_proposed(edit after, day, found.doses)
  finish.check(after, village, day, day, found.doses, edit budget)
  after.doses[history.doses.size..]
}

// The plain plan leaves no dose out of a visit. It stands if it spoils no series, and is either the
// soonest way's or a fair trade for it. If there's no way, it's the one that shows why.
fn plan_visits(take start: Draft, goal: Goal, soonest_way: Way, edit budget: Budget) -> Draft {
  from start
  claim result.has_same_task(old start)
  claim if soonest_way.spoiled.is_empty() {
    holds_are_fair(result.card, result.planned(), (old start).after(soonest_way.doses).planned())
  }

  village = start.village
  rushed = way.rushed_doses(start.card, village, village.next_chance(start.today))
  plain = with_few_visits(
    start,
    rushed,
    start.after(rushed),
    (history, day) => way.rushed_doses(history, village, day),
  )
  if not soonest_way.spoiled.is_empty() { return plain }

  soonest = start.after(soonest_way.doses)
  is_fair = plain.visit_count() < soonest.visit_count()
    or draft.proposals(plain.planned()) == draft.proposals(soonest.planned())
  if is_fair and keeps_up(plain, soonest) and goal.can_be_reached_after(plain, edit budget) {
    return plain
  }

  with_few_visits(
    start,
    soonest_way.doses,
    soonest,
    (history, day) => goal.doses_from(history, day, edit budget),
  )
}

// Starts from the `unheld` doses. Then it takes each visit in turn, and tries putting it off until
// another vaccine is ready, with the doses that `plan_from` proposes from that day on. That finds
// few visits, though not always the fewest. Each hold has to keep up with `soonest`.
fn with_few_visits(
  take start: Draft,
  unheld: [Proposal],
  soonest: Draft,
  plan_from: fn(Record, DayNumber) -> List<Proposal>?,
) -> Draft {
  from start
  proved require start.has_same_task(soonest)
  claim result.has_same_task(old start)
  claim if identical((old start).after(unheld), soonest) {
    holds_are_fair(result.card, result.planned(), soonest.planned())
  }

  var best = start.after(unheld), attempts = 0
  spec is_from_soonest = identical(best, soonest)

  // No more is held back at the next clinic, since the child may not come to another.
  var settled = start
  settled.visit(settled.village.next_chance(settled.today), unheld)

  while best.planned().get(settled.planned().size)?.day is some(first) {
    invariant if is_from_soonest {
      holds_are_fair(best.card, best.planned(), soonest.planned())
        and best.visit_count() <= soonest.visit_count()
    }

    var next_visit = first
    for day in Set.of(settled.ready_days().sorted()) {
      invariant if is_from_soonest {
        holds_are_fair(best.card, best.planned(), soonest.planned())
          and best.visit_count() <= soonest.visit_count()
      }

      if not (first < day <= first + settled.record.tables.max_hold_days) { continue }
      if attempts == max_attempts { return best }
      attempts += 1
      attempt = settled.after(plan_from(settled.record, day) else continue)

      // It's no saving to leave all the rest until after the last clinic day.
      held_until = attempt.planned().get(settled.planned().size)?.day else continue
      if attempt.visit_count() < best.visit_count() and keeps_up(attempt, soonest) {
        best = attempt
        next_visit = held_until
      }
    }

    settled.visit(next_visit, draft.proposals(best.planned()))
  }

  best
}

// Whether saving visits has cost the child no dose, and has delayed none by more than the tables
// allow. Each dose is compared with the soonest plan's, so short holds can't add up to a long one.
fn keeps_up(plan: Draft, soonest: Draft) -> Bool {
  proved require plan.has_same_task(soonest)
  claim if result { is_within_hold(plan.card, plan.planned(), soonest.planned()) }

  prove identical(plan.record.doses, plan.card.doses + plan.planned())
  prove identical(soonest.record.doses, plan.card.doses + soonest.planned())
  tables = soonest.record.tables
  is_in_time = tables.series.all((series, rules) => {
    days = plan.record.days_of(series).first_items(rules.doses.size)
    soonest_days = soonest.record.days_of(series).first_items(rules.doses.size)
    days.size >= soonest_days.size
      and every at in 0..soonest_days.size { days[at] <= soonest_days[at] + tables.max_hold_days }
  })

  is_in_time and loses_nothing(plan, soonest)
}

// Whether each series is finished, or else has as many doses as in the other plan, and stands the
// same.
fn loses_nothing(plan: Draft, other: Draft) -> Bool {
  plan.record.tables.series.all(
    (series, _) => not plan.record.needs(series)
      or plan.record.days_of(series).size >= other.record.days_of(series).size
        and outcome(plan, series) == outcome(other, series)
  )
}

// A series is waiting if a further clinic could give its next dose, and blocked if as things stand
// none could.
type Outcome = finished | too_old | age_unclear | waiting | blocked

// Says how a series stands at the end of a finished plan.
fn outcome(plan: Draft, series: Name) -> Outcome {
  claim (result == :finished) == not lacks(plan.record.tables, plan.record.doses, series)
  claim if result == :too_old {
    is_too_old(
      plan.record.tables, plan.record.birth, plan.record.doses, series, plan.village, plan.today,
    )
  }

  claim if result == :age_unclear { plan.record.birth.earliest < plan.record.birth.latest }

  if not plan.record.needs(series) { return :finished }
  match way.age_at_next_chance(plan.record, plan.village, plan.today, series) {
    some(:too_old) => :too_old
    some(:age_unclear) => :age_unclear
    else => if can_have_another_dose(plan, series) { :waiting } else { :blocked }
  }
}

fn can_have_another_dose(plan: Draft, series: Name) -> Bool {
  start = plan.first_free_day()
  not draft
    .ready_days(plan.record, plan.village, start, vaccine => vaccine.components.has(series))
    .is_empty()
}
