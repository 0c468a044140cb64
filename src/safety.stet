// What it means for a calendar to be safe to follow, and for its holds to be fair, for claims to
// use. It's written apart from the code that decides, and none of it is built.
import ./clinic { Village }
import ./finish { can_be_finished }
import ./record { Dose, Record }
import ./rules { days_toward, is_safe_and_wanted, visits_in }

pub spec fn spoils_nothing(
  history: Record,
  proposed: [Dose],
  village: Village,
  today: Int,
) -> Bool {
  start = proposed.last()?.day else today
  can_be_finished(history.tables, history.birth, history.doses + proposed, village, today, start)
}

// Returns what's left of the visits, once each due vaccine is crossed off the first that lists it.
pub spec fn crossed_off(visits: [Dose], due: [Dose]) -> [Dose] {
  claim result.size <= visits.size

  last = due.last() else return visits
  left = crossed_off(visits, due[..due.size - 1])
  at = left.find_where(dose => dose.vaccine.name == last.vaccine.name) else return left
  left[..at] + left[at + 1..]
}

// Whether a worker can give all that's due, and then what's left of the visits. The series are
// judged as they stand on the day of the last of those doses.
pub spec fn is_one_plan(
  history: Record,
  due: [Dose],
  visits: [Dose],
  village: Village,
  today: Int,
) -> Bool {
  followed = due + crossed_off(visits, due)
  is_safe_and_wanted(history, followed)
    and spoils_nothing(history, followed, village, followed.last()?.day else today)
}

// A calendar is the soonest one, or else has fewer visits, and no needed dose is held too long.
pub spec fn holds_are_fair(history: Record, planned: [Dose], soonest: [Dose]) -> Bool {
  is_soonest = planned.size == soonest.size and every at, dose in planned {
    dose.vaccine.name == soonest[at].vaccine.name and dose.day == soonest[at].day
  }

  is_within_hold(history, planned, soonest)
    and (is_soonest or visits_in(planned) < visits_in(soonest))
}

pub spec fn is_within_hold(history: Record, planned: [Dose], soonest: [Dose]) -> Bool {
  every series, rules in history.tables.series {
    days = days_toward(history.doses + planned, series)
    every at, day in days_toward(history.doses + soonest, series) {
      at >= rules.doses.size or at < days.size and days[at] - day <= history.tables.max_hold_days
    }
  }
}
