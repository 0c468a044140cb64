// Puts a child's remaining doses on the village's clinic days.
import time { DayNumber }
import ./budget { Budget, Stages }
import ./clash
import ./clinic { Village }
import ./draft { Draft, Proposal }
import ./outcome { unfinished_series }
import ./outline { Outline }
import ./record { Dose, Record }
import ./referral { Referral }
import ./rules { are_in_order, is_safe_and_wanted, is_too_old, lacks }
import ./safety { holds_are_fair, is_one_plan, spoils_nothing }
import ./tables { Name }
import ./wait { with_waits }
import ./way

pub data Calendar {
  due_today: List<Dose>,  // what could be given now, whether or not there's a clinic
  doses: List<Dose>,      // in order of their days
  too_old: List<Name>,    // series that the child is too old to finish
  undated: List<Name>,    // series that go on after the village's clinic days run out
}

spec fn soonest_doses(history: Record, village: Village, today: DayNumber) -> List<Proposal> {
  var budget = Budget()
  soonest = way.soonest(history, village, today, edit budget)
  soonest.way.doses
}

pub fn make(history: Record, village: Village, today: DayNumber) -> Calendar fails Referral {
  claim if succeeds {
    is_safe_and_wanted(history, result.due_today) and is_safe_and_wanted(history, result.doses)
  }

  claim if succeeds {
    every dose in result.due_today { dose.day == today }
  }

  claim if succeeds {
    every dose in result.doses { dose.day >= today and village.is_clinic_day(dose.day) }
  }

  claim if succeeds { are_in_order(result.doses) }

  claim if succeeds {
    every series in result.too_old {
      is_too_old(
        history.tables,
        history.birth,
        history.doses + result.doses,
        series,
        village,
        today,
      )
    }
  }

  claim if succeeds {
    soonest = Draft(history, village, today).after(soonest_doses(history, village, today))
    holds_are_fair(history, result.doses, soonest.planned())
  }

  claim if succeeds {
    spoils_nothing(history, result.due_today, village, today)
      and spoils_nothing(history, result.doses, village, today)
  }

  claim if succeeds {
    is_one_plan(history, result.due_today, result.doses, village, today)
  }

  // An exact age is never called rough.
  claim if fails :series_unclear(_) { history.birth.earliest < history.birth.latest }

  // A series is named just if the calendar leaves it unfinished.
  claim if succeeds {
    every series: Name {
      lacks(history.tables, history.doses + result.doses, series)
        == (result.too_old.has(series) or result.undated.has(series))
    }
  }

  var stages = Stages {}
  soonest = way.soonest(history, village, today, edit stages.soonest)
  Outline { plan: unwaited, usual_due } =
    outline.decide(history, village, today, soonest, edit stages)
  start = Draft(history, village, today)
  plan = with_waits(start, unwaited, start.after(soonest.way.doses), soonest.goal) else unwaited

  prove identical(plan.card, history)
    and identical(plan.record.doses, history.doses + plan.planned())
  (too_old, undated) = unfinished_series(plan)
  doses = copy plan.planned()
  Calendar { due_today: clash.avoid(plan, soonest.goal, usual_due), doses, too_old, undated }
}
