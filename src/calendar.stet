// Puts a child's remaining doses on the village's clinic days.
import time { DayNumber }
import ./clinic { Village }
import ./draft { Draft }
import ./record { Dose, Record }
import ./referral { Referral }
import ./tables { Name }

pub data Calendar {
  due_today: List<Dose>,  // what could be given now, whether or not there's a clinic
  doses: List<Dose>,      // in order of their days
  too_old: List<Name>,    // series that the child is too old to finish
  undated: List<Name>,    // series that go on after the village's clinic days run out
}

pub fn make(history: Record, village: Village, today: DayNumber) -> Calendar fails Referral {
  var plan = Draft(history, village, today)
  if village.next_clinic_day(today) is some(day) { plan.visit(day) }
  plan.finish()

  var too_old = List<Name>(), undated = List<Name>()
  for series, _ in history.tables.series {
    match outcome(plan, series) {
      :finished => {}
      :too_old => too_old.push(series)
      :undated => undated.push(series)
      :age_unclear => fail Referral.series_unclear(series)
      :stuck => fail Referral.series_unfinished(series)
    }
  }

  Calendar { due_today: due_on(history, today), doses: plan.planned(), too_old, undated }
}

fn due_on(history: Record, day: DayNumber) -> List<Dose> {
  var after = copy history
  draft.give_what_is_due(edit after, day)
  after.doses[history.doses.size..]
}

type Outcome = finished | too_old | undated | age_unclear | stuck

// Says how a series stands at the end of a finished plan.
fn outcome(plan: Draft, series: Name) -> Outcome {
  if not plan.record.needs(series) { return :finished }

  // Only the series' own rules can excuse it. If another vaccine kept it waiting until the child
  // was too old, a clinician should choose between them.
  match age_at_next_chance(plan, series) {
    some(:too_old) => :too_old
    some(:age_unclear) => :age_unclear
    else => if lacks_only_a_clinic(plan, series) { :undated } else { :stuck }
  }
}

fn age_at_next_chance(plan: Draft, series: Name) -> record.Reason? {
  due = try DayNumber.of(max(plan.today, try plan.record.due_day(series)))
  day = plan.village.next_clinic_day(due) else due
  record.reason_by_age(try plan.record.next_rule(series), plan.record.birth, day)
}

fn lacks_only_a_clinic(plan: Draft, series: Name) -> Bool {
  plan.record.tables.vaccines.any(vaccine => {
    vaccine.components.has(series)
      and plan.first_free_day(vaccine) is some(day)
      and plan.village.next_clinic_day(day) is none
      and plan.record.objection(Dose { vaccine, day }) is none
  })
}
