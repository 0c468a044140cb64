// The one exception to giving all that can be given at the next clinic. A vaccine that would put
// off a combined one, which has all its components and more, waits for it if that saves a visit.
import ./budget { Budget }
import ./draft { Draft }
import ./finish
import ./hold { keeps_up, with_few_visits }
import ./outcome { loses_nothing }
import ./record { Dose, Record }
import ./safety { is_within_hold, spoils_nothing }
import ./tables { Vaccine }
import ./way { Goal }

// Returns the plan with the waits that save the most visits, or none if no wait saves any.
pub fn with_waits(take start: Draft, unwaited: Draft, soonest: Draft, goal: Goal) -> Draft? {
  from start
  proved require start.has_same_task(soonest)
  claim if result is some(plan) {
    plan.has_same_task(soonest)
      and plan.visit_count() < min(unwaited.visit_count(), soonest.visit_count())
      and is_within_hold(plan.card, plan.planned(), soonest.planned())
      and spoils_nothing(plan.card, plan.planned(), plan.village, plan.today)
  }

  var best: Draft? = none, budget = Budget()
  most_visits = min(unwaited.visit_count(), soonest.visit_count())

  // Two waits may save a visit only together. The smaller sets come first, so that no vaccine waits
  // if the others would save as much without it.
  var sets = Deque<(List<Dose>, List<Dose>)>()
  sets.push_back(([], doses_put_off(unwaited)))
  while sets.pop_front() is some((chosen, others)) {
    for at, dose in others {
      if budget.search.is_spent() { return best }
      awaited = chosen + [dose]
      sets.push_back((awaited, copy others[at + 1..]))
      plan =
        plan_awaiting(start, goal.awaiting(awaited), unwaited, soonest, edit budget) else continue
      is_better = plan.visit_count() < (best?.visit_count() else most_visits)
      if is_better and can_replace(plan, unwaited, soonest) { best = plan }
    }
  }

  best
}

fn is_part_of(vaccine: Vaccine, combined: Vaccine) -> Bool {
  vaccine.components.size < combined.components.size
    and combined.components.has_all(vaccine.components)
}

fn first_visit(plan: Draft) -> List<Dose> {
  from plan

  day = plan.village.next_chance(plan.today)
  plan.planned().filter(dose => dose.day == day)
}

// Returns each combined vaccine that a part of it at the next clinic puts off, on the day that it
// could have if its parts waited.
fn doses_put_off(plan: Draft) -> List<Dose> {
  from plan

  (visit, tables) = (first_visit(plan), plan.card.tables)
  tables.vaccines.filter_map(vaccine => {
    parts = visit.filter(dose => is_part_of(dose.vaccine, vaccine))
    first = try parts.first()?.day
    others = visit.filter(dose => not is_part_of(dose.vaccine, vaccine))
    var without = copy plan.card
    draft.give_proposed(edit without, first, draft.proposals(others))

    ready = draft.ready_days(without, plan.village, first + 1, each => each.name == vaccine.name)
    awaited = Dose { vaccine, day: try ready.first() }
    is_soon = awaited.day <= first + tables.max_hold_days
    if is_soon and parts.any(dose => draft.puts_off(without, dose, awaited)) {
      awaited
    } else {
      none
    }
  })
}

// Returns the soonest plan in which nothing puts off the goal's awaited doses, with the usual
// holds.
fn plan_awaiting(
  take start: Draft,
  goal: Goal,
  unwaited: Draft,
  soonest: Draft,
  edit budget: Budget,
) -> Draft? {
  from start
  proved require start.has_same_task(soonest)
  claim if result is some(plan) { plan.has_same_task(soonest) }

  doses = try goal.doses_from(start.card, start.village.next_chance(start.today), edit budget)
  with_few_visits(
    start.after(doses),
    (history, day) => {
      held = try goal.doses_from(history, day, edit budget)
      end = Draft(history, soonest.village, day).after(held).record
      if only_waits(end, unwaited) { held } else { none }
    },
    held => keeps_up(held, soonest),
  )
}

// A wait is held to the same rules as any hold, and mustn't get the child referred.
fn can_replace(plan: Draft, unwaited: Draft, soonest: Draft) -> Bool {
  proved require plan.has_same_task(soonest)
  claim if result {
    is_within_hold(plan.card, plan.planned(), soonest.planned())
      and spoils_nothing(plan.card, plan.planned(), plan.village, plan.today)
  }

  if not (only_waits(plan.record, unwaited)
      and keeps_up(plan, soonest)
      and loses_nothing(plan, unwaited)) {
    return false
  }

  var budget = Budget()
  last = plan.planned().last()?.day else plan.today
  finish.check(plan.record, plan.village, plan.today, last, [], edit budget) catch _ {
    return false
  }

  true
}

// Whether each vaccine that `end` leaves out at the next clinic then comes in a combined one, on a
// day that it would have ruled out.
fn only_waits(end: Record, unwaited: Draft) -> Bool {
  first_visit(unwaited).all(dose => {
    if end.doses.any(kept => kept.day == dose.day and kept.vaccine.name == dose.vaccine.name) {
      return true
    }

    next = end.doses.first_where(
      later => later.day > dose.day and later.vaccine.components.has_all(dose.vaccine.components)
    )
    next is some(combined)
      and is_part_of(dose.vaccine, combined.vaccine)
      and draft.puts_off(unwaited.card, dose, combined)
  })
}
