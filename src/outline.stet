// Decides whether a child gets a calendar or is referred, by making the outline of one.
import time { DayNumber }
import ./budget { Budget, Stages }
import ./clinic { Village }
import ./draft { Draft }
import ./finish
import ./hold
import ./outcome
import ./record { Dose, Record }
import ./referral { Referral }
import ./rules { is_safe_and_wanted }
import ./safety { spoils_nothing }
import ./way { Soonest, Way }

// A calendar before any waits, and before the check for a clash. Neither ever refers a child.
pub data Outline { plan: Draft, usual_due: List<Dose> }

// Returns the outline that follows from the child's `soonest` way, or else refers the child.
pub fn decide(
  history: Record,
  village: Village,
  today: DayNumber,
  soonest: Soonest,
  edit stages: Stages,
) -> Outline fails Referral {
  from history, village

  plan =
    hold.plan_visits(Draft(history, village, today), soonest.goal, soonest.way, edit stages.holds)
  for series, _ in history.tables.series {
    match outcome.standing(plan, series) {
      :age_unclear => fail Referral.series_unclear(series)
      :blocked if soonest.way.spoiled.has(series) => fail Referral.series_unfinished(series)
      :finished | :too_old | :blocked | :waiting => {}
    }
  }

  // A dead end that lies after the last clinic day is named only if nothing comes up before it.
  refer_if_spoiled(soonest.way)

  due = if village.next_chance(today) == today {
    copy soonest.way
  } else {
    soonest.goal.way_from_today(edit stages.due)
  }

  refer_if_spoiled(due)

  last = plan.planned().last()?.day else today
  finish.check(plan.record, village, today, last, soonest.way.doses, edit stages.after_visits)
  usual_due = due_on(history, village, today, due, edit stages.after_due)
  Outline { plan, usual_due }
}

fn refer_if_spoiled(found: Way) fails Referral {
  if found.spoiled.first() is some(series) { fail Referral.series_unfinished(series) }
}

fn due_on(
  history: Record,
  village: Village,
  day: DayNumber,
  found: Way,
  edit budget: Budget,
) -> List<Dose> fails Referral {
  from history
  claim if succeeds {
    is_safe_and_wanted(history, result) and every dose in result { dose.day == day }
  }

  claim if succeeds { spoils_nothing(history, result, village, day) }
  claim if fails :series_unclear(_) { history.birth.earliest < history.birth.latest }

  var after = copy history
  draft.give_proposed(edit after, day, found.doses)
  finish.check(after, village, day, day, found.doses, edit budget)
  after.doses[history.doses.size..]
}
