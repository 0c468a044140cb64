// Saves visits, by holding doses until another vaccine is ready.
import time { DayNumber }
import ./budget { Budget }
import ./draft { Draft, Proposal }
import ./outcome { loses_nothing }
import ./record { Record }
import ./safety { holds_are_fair, is_within_hold }
import ./way { Goal, Way }

// The most plans that are tried for one child, so that the largest tables still answer in seconds.
const max_attempts = 50

// The plain plan leaves no dose out of a visit. It stands if it spoils no series, and is either the
// soonest way's or a fair trade for it. If there's no way, it's the one that shows why.
pub fn plan_visits(take start: Draft, goal: Goal, soonest_way: Way, edit budget: Budget) -> Draft {
  from start
  claim result.has_same_task(old start)
  claim if soonest_way.spoiled.is_empty() {
    holds_are_fair(result.card, result.planned(), (old start).after(soonest_way.doses).planned())
  }

  village = start.village
  rushed = start.after(way.rushed_doses(start.card, village, village.next_chance(start.today)))
  plain = with_fair_holds(rushed, (history, day) => way.rushed_doses(history, village, day))
  if not soonest_way.spoiled.is_empty() { return plain }

  soonest = start.after(soonest_way.doses)
  is_fair = plain.visit_count() < soonest.visit_count()
    or draft.proposals(plain.planned()) == draft.proposals(soonest.planned())
  if is_fair and keeps_up(plain, soonest) and goal.can_be_reached_after(plain, edit budget) {
    return plain
  }

  with_fair_holds(soonest, (history, day) => goal.doses_from(history, day, edit budget))
}

fn with_fair_holds(
  take soonest: Draft,
  plan_from: fn(Record, DayNumber) -> List<Proposal>?,
) -> Draft {
  from soonest
  claim result.has_same_task(old soonest)
  claim holds_are_fair(result.card, result.planned(), (old soonest).planned())

  with_few_visits(soonest, plan_from, held => keeps_up(held, soonest))
}

// Takes each visit of the `unheld` plan in turn, and tries putting it off until another vaccine is
// ready, with the doses that `plan_from` proposes from that day on. It keeps a hold that saves a
// visit and `is_allowed`. That finds few visits, though not always the fewest.
pub fn with_few_visits(
  take unheld: Draft,
  plan_from: fn(Record, DayNumber) -> List<Proposal>?,
  is_allowed: fn(Draft) -> Bool,
) -> Draft {
  from unheld
  claim result.has_same_task(old unheld)
  claim identical(result, old unheld)
    or result.visit_count() < (old unheld).visit_count() and is_allowed(result)

  var best = copy unheld, attempts = 0

  // No more is held back at the next clinic, since the child may not come to another.
  var settled = Draft(unheld.card, unheld.village, unheld.today)
  settled.visit(settled.village.next_chance(settled.today), draft.proposals(unheld.planned()))

  while best.planned().get(settled.planned().size)?.day is some(first) {
    invariant identical(best, unheld)
      or best.visit_count() < unheld.visit_count() and is_allowed(best)

    var next_visit = first
    for day in Set.of(settled.ready_days().sorted()) {
      if not (first < day <= first + settled.record.tables.max_hold_days) { continue }
      if attempts == max_attempts { return best }
      attempts += 1
      attempt = settled.after(plan_from(settled.record, day) else continue)

      // It's no saving to leave all the rest until after the last clinic day.
      held_until = attempt.planned().get(settled.planned().size)?.day else continue
      if attempt.visit_count() < best.visit_count() and is_allowed(attempt) {
        best = attempt
        next_visit = held_until
      }
    }

    settled.visit(next_visit, draft.proposals(best.planned()))
  }

  best
}

// Whether saving visits has cost the child no dose, and has delayed none by more than the tables
// allow. Each dose is compared with the soonest plan's, so short holds can't add up to a long one.
pub fn keeps_up(plan: Draft, soonest: Draft) -> Bool {
  claim if result and plan.has_same_task(soonest) {
    is_within_hold(plan.card, plan.planned(), soonest.planned())
  }

  prove identical(plan.record.doses, plan.card.doses + plan.planned())
  prove identical(soonest.record.doses, soonest.card.doses + soonest.planned())
  tables = soonest.record.tables
  is_in_time = tables.series.all((series, rules) => {
    days = plan.record.days_of(series).first_items(rules.doses.size)
    soonest_days = soonest.record.days_of(series).first_items(rules.doses.size)
    days.size >= soonest_days.size
      and every at in 0..soonest_days.size { days[at] <= soonest_days[at] + tables.max_hold_days }
  })

  is_in_time and loses_nothing(plan, soonest)
}
