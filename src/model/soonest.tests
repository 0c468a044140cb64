// The model's own calendars: the soonest one, and those in which a vaccine waits.
import ./judge { Judge }
import ./program { Child, Program, Shot, days_toward }

// Returns each way to add to the shots on that day, whatever it would do to later doses.
pub fn additions(
  program: Program,
  judge: Judge,
  shots: [Shot],
  day: Int,
  child: Child,
) -> List<List<Shot>> {
  allowed = program.vaccines
    .map(vaccine => vaccine.name)
    .filter(
      vaccine => program.is_wanted(shots, vaccine)
        and program.suits(shots + [Shot { vaccine, day }], child)
    )
  judge.visits
    .filter(visit => visit.all(vaccine => allowed.has(vaccine)))
    .map(visit => shots + visit.map(vaccine => Shot { vaccine, day }))
}

// Returns each visit that could be made on that day. Vaccines are preferred by the needs that they
// fill, then by the fewest components, and then in the tables' order.
pub fn best_first(
  program: Program,
  judge: Judge,
  shots: [Shot],
  day: Int,
  child: Child,
) -> List<List<Shot>> {
  ranked = program.vaccines.sorted_by(
    vaccine => (
      -vaccine.components.count(name => program.lacks(shots, name)),
      vaccine.components.size,
    )
  )
  additions(program, judge, shots, day, child)
    .map(
      more => ranked
        .map(vaccine => Shot { vaccine: vaccine.name, day })
        .filter(shot => more[shots.size..].has(shot))
    )
    .sorted_by(visit => ranked.map(vaccine => not visit.has(Shot { vaccine: vaccine.name, day })))
}

// The soonest calendar that spoils nothing. At each clinic it takes the best vaccines that it can.
pub fn soonest_shots(program: Program, judge: Judge, child: Child, goal: [Int]) -> List<Shot> {
  var shots = copy child.card
  for day in judge.clinic_days {
    choices = best_first(program, judge, shots, day, child)
    shots += choices.first_where(visit => judge.can_reach(goal, shots + visit, day + 1))
      else continue
  }

  shots[child.card.size..]
}

fn is_part_of(vaccine: Str, combined: Str) -> Bool {
  vaccine.size < combined.size and vaccine.bytes.all(letter => combined.has(letter))
}

// Whether the next of the shots to have all of this one's components is a combined vaccine, which
// this one would put off.
pub fn is_waiting(program: Program, child: Child, shot: Shot, shots: [Shot]) -> Bool {
  next = shots.first_where(
    later => later.day > shot.day and shot.vaccine.bytes.all(letter => later.vaccine.has(letter))
  )
  next is some(combined)
    and is_part_of(shot.vaccine, combined.vaccine)
    and not program.suits(child.card + [shot, combined], child)
}

// Returns the calendar in which the next clinic's vaccines that would put this one off wait for it.
// It's none if there are no such vaccines, or if it isn't then given.
pub fn waiting_for(
  program: Program,
  combined: Text,
  judge: Judge,
  child: Child,
  goal: [Int],
  soonest: [Shot],
) -> List<Shot>? {
  first = try judge.clinic_days.first()
  visit = soonest.filter(shot => shot.day == first)
  others = visit.filter(shot => not is_part_of(shot.vaccine, combined))
  if others == visit { return none }
  day = try judge.clinic_days.first_where(
    day => first < day <= first + program.max_hold_days
      and program.can_give(child, others + [Shot { vaccine: combined, day }])
  )

  awaited = Shot { vaccine: combined, day }
  if program.suits(child.card + visit + [awaited], child) { return none }

  // All that doesn't put it off is still given.
  given = try (best_first(program, judge, child.card, first, child) + [[]]).first_where(
    shots => program.suits(child.card + shots + [awaited], child)
      and judge.can_reach(goal, child.card + shots, first + 1)
  )
  rest = soonest_shots(program, judge.as_of(day), Child { ..child, card: child.card + given }, goal)
  only_waits = visit.all(shot => given.has(shot) or is_waiting(program, child, shot, rest))
  if only_waits and rest.has(awaited) and judge.can_reach(goal, child.card + given, day) {
    given + rest
  } else {
    none
  }
}

// Whether each needed dose in the soonest calendar is given, and none is held too long.
pub fn keeps_up(program: Program, child: Child, shots: [Shot], soonest: [Shot]) -> Bool {
  program.series.all((name, series) => {
    days = days_toward(child.card + shots, name)
    every at, day in days_toward(child.card + soonest, name).first_items(series.doses.size) {
      at < days.size and days[at] <= day + program.max_hold_days
    }
  })
}
