// A search through the doses of some linked series, which no other series has any bearing on. It
// tries the soonest day and the best vaccine first, so the first way that it finds is the soonest.
part of way

// What it takes to see which vaccines are allowed on a day.
fn steps_per_day(tables: Tables) -> Size {
  var steps: Size = 0
  for vaccine in tables.vaccines {
    for series in vaccine.components {
      steps = as_steps(steps + 1 + (tables.series.get(series)?.min_days_after.size else 0))
    }
  }

  steps
}

type Search {
  goal: read Goal,
  linked: read Set<Name>,

  // For each set of counts that it has gone on from, the days from which the series were free.
  tried: Map<List<Int>, List<List<Int>>> = Map(),
}
  claim every _, failed in @tried {
    every days in failed { days.size == @linked.size }
  }

// Returns the doses of `history` and then the way's, or none if there's no way or it gives up.
fn Search.run(
  edit self,
  history: Record,
  first: DayNumber,
  edit budget: Budget,
) -> List<Proposal>? {
  claim if result is some(found) { found.size >= history.doses.size }

  {
    found = @give_some(history, @choices_on(history, first), edit budget)
    found else @go_on(history, first + 1, edit budget)
  } catch OutOfSteps(_) {
    none
  }
}

fn is_linked(vaccine: Vaccine, linked: Set<Name>) -> Bool { vaccine.components.has_any(linked) }

fn Search.choices_on(self, history: Record, day: DayNumber) -> List<Dose> {
  from history

  waiting = waiting_on(history, day, @goal.awaited)
  draft.choices(
    history,
    history.tables.vaccines,
    day,
    vaccine => is_linked(vaccine, @linked) and not waiting.has(vaccine.name),
  )
}

// Gives one or more of a day's choices, and goes on to the end.
// allow(may-not-terminate): Each level gives one of at most 100 needed doses. Asking again starts on
// a clinic day, and so never asks again itself.
fn Search.give_some(
  edit self,
  history: Record,
  choices: [Dose],
  edit budget: Budget,
) -> List<Proposal>? {
  claim if succeeds and result is some(found) { found.size >= history.doses.size }

  for at, dose in choices {
    budget.search.spend(history.doses.size + history.tables.series.size)
    var next = copy history
    if next.add(dose) is not none or not @has_room(next, dose.day, edit budget) { continue }
    found =
      @give_some(next, choices[at + 1..], edit budget) else @go_on(next, dose.day + 1, edit budget)
    if found is not none { return found }
  }

  none
}

// A visit needs to be tried only on a day when some vaccine becomes ready. On any later day, the
// same doses would only hold up the ones after them.
fn Search.go_on(edit self, history: Record, start: Int, edit budget: Budget) -> List<Proposal>? {
  claim if succeeds and result is some(found) { found.size >= history.doses.size }

  // Doses that are given on a day with no clinic go on the card, and the worker asks again.
  if start == @goal.today + 1 and @goal.village.next_chance(@goal.today) != @goal.today {
    spoiled = @goal.spoiled_when_asked_again(history, @goal.today, edit budget)
    if spoiled.any(series => @linked.has(series)) { return none }
  }

  days = draft.ready_days(history, @goal.village, start, vaccine => is_linked(vaccine, @linked))
  if days.is_empty() and @linked.all(series => @goal.doses_short(history, series) <= 0) {
    return draft.proposals(history.doses)
  }

  if not @note_if_new(history, start, edit budget) { return none }
  for day in Set.of(days.sorted()) {
    budget.search.spend(steps_per_day(history.tables))
    if @give_some(history, @choices_on(history, day), edit budget) is some(found) { return found }
  }

  none
}

// Returns false if the same counts have already failed with each series free at least as soon.
fn Search.note_if_new(edit self, history: Record, start: Int, edit budget: Budget) -> Bool {
  counts = @linked.map(series => history.days_of(series).size)
  days = @linked.map(series => max(start, history.free_day(series) else start))
  edit failed = @tried.get_or_insert(counts, [])
  budget.search.spend(failed.size)
  if failed.any(other => every at in 0..days.size { other[at] <= days[at] }) { return false }
  failed.push(days)
  true
}

// How many more doses a series has to get, and how many it can take.
data Tally { short: Size, room: Size }

// What lies ahead of a series, if it waits only for its own rules.
data Outlook {
  short: Size,
  days: List<DayNumber>,  // the first day for each further dose that it can take
  last_day: Int?,         // After this, the child is too old for any of them.
}

fn Outlook.tally(self) -> Tally { Tally { short: @short, room: @days.size } }

// The same, for just the doses that can't come by that day.
fn Outlook.tally_after(self, day: Int) -> Tally {
  Tally {
    short: @days.first_items(@short).count(first => first > day),
    room: if @last_day is some(last) and last <= day { 0 } else { @days.size },
  }
}

fn last_day_for(history: Record, series: Name) -> Int? {
  rules = try history.tables.series.get(series)
  var oldest = if rules.extra is some(extra) { try extra.max_age_days } else { 0 }
  for at in history.days_of(series).size..rules.doses.size {
    oldest = max(oldest, try rules.doses[at].max_age_days)
  }

  history.birth.earliest + oldest
}

// Whether the counts could still come out right, if each series waited only for its own rules.
// This is what keeps a search short. With no maximum ages, it spots every dead end at once.
fn Search.has_room(self, history: Record, day: DayNumber, edit budget: Budget) -> Bool {
  limit = @linked.keys().sum(series => i128(max(@goal.doses_short(history, series), 0)))
  outlooks = @linked.map(series => Outlook {
    short: max(@goal.doses_short(history, series), 0),
    days: chances(history, @goal.village, series, day, limit),
    last_day: last_day_for(history, series),
  })

  budget.search.spend(
    outlooks.sum(outlook => i128(outlook.days.size)) + history.tables.vaccines.size
  )
  offered = history.tables.vaccines.filter_map(vaccine => {
    positions = vaccine.components.filter_map(series => @linked.position(series))
    if vaccine.card_only or positions.is_empty() { none } else { positions }
  })

  tallies = outlooks.map(outlook => outlook.tally())
  if not can_fill(tallies, offered, edit budget.search) { return false }
  can_fill_late_doses(outlooks, offered, edit budget.late_doses) catch OutOfSteps(_) { true }
}

// Whether the doses that can't come by some vaccine's last day can do without that vaccine.
fn can_fill_late_doses(outlooks: [Outlook], vaccines: [List<Int>], edit meter: Meter) -> Bool {
  proved require are_positions(vaccines, outlooks.size)

  var last_days = Set<Int>()
  for vaccine in vaccines {
    meter.spend(vaccine.size)
    last = vaccine.filter_map(at => outlooks[at].last_day).min() else continue
    if vaccine.any(at => outlooks[at].tally_after(last).short > 0) { last_days.add(last) }
  }

  last_days.all(
    last => can_fill(outlooks.map(outlook => outlook.tally_after(last)), vaccines, edit meter)
  )
}

// Each vaccine is given as the positions of its components among the linked series.
spec fn are_positions(vaccines: [List<Int>], size: Int) -> Bool {
  every vaccine in vaccines {
    every at in vaccine { 0 <= at < size }
  }
}

// allow(may-not-terminate): Each level fills one of at most 100 doses, or drops a vaccine.
fn can_fill(tallies: [Tally], vaccines: [List<Int>], edit meter: Meter) -> Bool {
  proved require are_positions(vaccines, tallies.size)

  meter.spend(tallies.size + vaccines.size)
  var usable = vaccines.filter(vaccine => vaccine.all(at => tallies[at].room > 0))
  var options = List.filled(tallies.size, 0)
  for vaccine in usable {
    for at in vaccine { options[at] += 1 }
  }

  // The series with the fewest vaccines to choose from is the quickest to rule a choice out.
  short = List.filled_by(tallies.size, at => at).filter(at => tallies[at].short > 0)
  series = short.min_by(at => options[at]) else return true
  chosen = usable.find_where(vaccine => vaccine.has(series)) else return false

  // Either that vaccine is given once more, or it's never given again.
  var after = copy tallies
  for at in usable[chosen] {
    after[at] = Tally { short: max(tallies[at].short - 1, 0), room: tallies[at].room - 1 }
  }

  if can_fill(after, usable, edit meter) { return true }
  _ = usable.remove(chosen)
  can_fill(tallies, usable, edit meter)
}
