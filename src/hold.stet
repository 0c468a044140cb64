// Saves visits, by holding doses until another vaccine is ready.
import time { DayNumber }
import ./budget { Budget }
import ./draft { Draft, Proposal }
import ./outcome { loses_nothing }
import ./record { Record }
import ./safety { holds_are_fair, is_within_hold }
import ./way { Goal, Way }

// The most plans that are tried for one child, so that the largest tables still answer in seconds.
const max_attempts = 50

// The plain plan leaves no dose out of a visit. It stands if it spoils no series, and is either the
// soonest way's or a fair trade for it. If there's no way, it's the one that shows why.
pub fn plan_visits(take start: Draft, goal: Goal, soonest_way: Way, edit budget: Budget) -> Draft {
  from start
  claim result.has_same_task(old start)
  claim if soonest_way.spoiled.is_empty() {
    holds_are_fair(result.card, result.planned(), (old start).after(soonest_way.doses).planned())
  }

  village = start.village
  rushed = way.rushed_doses(start.card, village, village.next_chance(start.today))
  plain = with_few_visits(
    start,
    rushed,
    start.after(rushed),
    (history, day) => way.rushed_doses(history, village, day),
  )
  if not soonest_way.spoiled.is_empty() { return plain }

  soonest = start.after(soonest_way.doses)
  is_fair = plain.visit_count() < soonest.visit_count()
    or draft.proposals(plain.planned()) == draft.proposals(soonest.planned())
  if is_fair and keeps_up(plain, soonest) and goal.can_be_reached_after(plain, edit budget) {
    return plain
  }

  with_few_visits(
    start,
    soonest_way.doses,
    soonest,
    (history, day) => goal.doses_from(history, day, edit budget),
  )
}

// Starts from the `unheld` doses. Then it takes each visit in turn, and tries putting it off until
// another vaccine is ready, with the doses that `plan_from` proposes from that day on. That finds
// few visits, though not always the fewest. Each hold has to keep up with `soonest`.
pub fn with_few_visits(
  take start: Draft,
  unheld: [Proposal],
  soonest: Draft,
  plan_from: fn(Record, DayNumber) -> List<Proposal>?,
) -> Draft {
  from start
  proved require start.has_same_task(soonest)
  claim result.has_same_task(old start)
  claim if identical((old start).after(unheld), soonest) {
    holds_are_fair(result.card, result.planned(), soonest.planned())
  }

  var best = start.after(unheld), attempts = 0
  spec is_from_soonest = identical(best, soonest)

  // No more is held back at the next clinic, since the child may not come to another.
  var settled = start
  settled.visit(settled.village.next_chance(settled.today), unheld)

  while best.planned().get(settled.planned().size)?.day is some(first) {
    invariant if is_from_soonest {
      holds_are_fair(best.card, best.planned(), soonest.planned())
        and best.visit_count() <= soonest.visit_count()
    }

    var next_visit = first
    for day in Set.of(settled.ready_days().sorted()) {
      invariant if is_from_soonest {
        holds_are_fair(best.card, best.planned(), soonest.planned())
          and best.visit_count() <= soonest.visit_count()
      }

      if not (first < day <= first + settled.record.tables.max_hold_days) { continue }
      if attempts == max_attempts { return best }
      attempts += 1
      attempt = settled.after(plan_from(settled.record, day) else continue)

      // It's no saving to leave all the rest until after the last clinic day.
      held_until = attempt.planned().get(settled.planned().size)?.day else continue
      if attempt.visit_count() < best.visit_count() and keeps_up(attempt, soonest) {
        best = attempt
        next_visit = held_until
      }
    }

    settled.visit(next_visit, draft.proposals(best.planned()))
  }

  best
}

// Whether saving visits has cost the child no dose, and has delayed none by more than the tables
// allow. Each dose is compared with the soonest plan's, so short holds can't add up to a long one.
pub fn keeps_up(plan: Draft, soonest: Draft) -> Bool {
  proved require plan.has_same_task(soonest)
  claim if result { is_within_hold(plan.card, plan.planned(), soonest.planned()) }

  prove identical(plan.record.doses, plan.card.doses + plan.planned())
  prove identical(soonest.record.doses, plan.card.doses + soonest.planned())
  tables = soonest.record.tables
  is_in_time = tables.series.all((series, rules) => {
    days = plan.record.days_of(series).first_items(rules.doses.size)
    soonest_days = soonest.record.days_of(series).first_items(rules.doses.size)
    days.size >= soonest_days.size
      and every at in 0..soonest_days.size { days[at] <= soonest_days[at] + tables.max_hold_days }
  })

  is_in_time and loses_nothing(plan, soonest)
}
