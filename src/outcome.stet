// Says how each series stands at the end of a plan.
import ./draft { Draft }
import ./rules { is_too_old, lacks }
import ./tables { Name }
import ./way

// A series is waiting if a further clinic could give its next dose, and blocked if as things stand
// none could.
pub type Outcome = finished | too_old | age_unclear | waiting | blocked

pub fn standing(plan: Draft, series: Name) -> Outcome {
  claim (result == :finished) == not lacks(plan.record.tables, plan.record.doses, series)
  claim if result == :too_old {
    is_too_old(
      plan.record.tables, plan.record.birth, plan.record.doses, series, plan.village, plan.today,
    )
  }

  claim if result == :age_unclear { plan.record.birth.earliest < plan.record.birth.latest }

  if not plan.record.needs(series) { return :finished }
  match way.age_at_next_chance(plan.record, plan.village, plan.today, series) {
    some(:too_old) => :too_old
    some(:age_unclear) => :age_unclear
    else => if can_have_another_dose(plan, series) { :waiting } else { :blocked }
  }
}

fn can_have_another_dose(plan: Draft, series: Name) -> Bool {
  start = plan.first_free_day()
  not draft
    .ready_days(plan.record, plan.village, start, vaccine => vaccine.components.has(series))
    .is_empty()
}

// Returns the series that the child is too old for, and the others that the plan leaves unfinished.
pub fn unfinished_series(plan: Draft) -> (List<Name>, List<Name>) {
  spec end = plan.record
  claim every series in result.0 {
    is_too_old(end.tables, end.birth, end.doses, series, plan.village, plan.today)
  }

  claim every series: Name {
    lacks(end.tables, end.doses, series) == (result.0.has(series) or result.1.has(series))
  }

  var too_old = List<Name>(), undated = List<Name>()
  for series, _ in plan.record.tables.series {
    match standing(plan, series) {
      :finished => {}
      :too_old => too_old.push(series)
      :age_unclear | :blocked | :waiting => undated.push(series)
    }
  }

  (too_old, undated)
}

// Whether each series is finished, or else has as many doses as in the other plan, and stands the
// same.
pub fn loses_nothing(plan: Draft, other: Draft) -> Bool {
  plan.record.tables.series.all(
    (series, _) => not plan.record.needs(series)
      or plan.record.days_of(series).size >= other.record.days_of(series).size
        and standing(plan, series) == standing(other, series)
  )
}
