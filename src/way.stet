// Follows a child's series to their ends, past the village's last known clinic day if need be.
import time { DayNumber }
import ./clinic { Village }
import ./draft
import ./record { Reason, Record }
import ./tables { Name }

// Returns the series that stay unfinished, and not for their own maximum age, however many more
// clinic days there are from `start` on.
pub fn spoiled_series(
  history: Record,
  village: Village,
  today: DayNumber,
  start: Int,
) -> List<Name> {
  var end = copy history, next = start
  while draft.ready_days(end, end.tables.vaccines, village, next).min() is some(day) {
    draft.give_what_is_due(edit end, day)
    next = day + 1
  }

  end.tables.series.keys()
    .filter(series => end.needs(series) and age_at_next_chance(end, village, today, series) is none)
}

// Only the series' own rules can excuse it. If another vaccine kept it waiting until the child
// was too old, a clinician should choose between them.
pub fn age_at_next_chance(
  history: Record,
  village: Village,
  today: DayNumber,
  series: Name,
) -> Reason? {
  due = try DayNumber.of(max(today, try history.due_day(series)))
  record.reason_by_age(try history.next_rule(series), history.birth, village.next_chance(due))
}
