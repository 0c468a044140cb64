// Finds the soonest way to finish all of a child's series. It looks past the village's last known
// clinic day, by supposing that any day after that could be one.
//
// Giving each dose as soon as it's allowed usually finishes them all. Where it doesn't, the series
// that bear on the spoiled one are planned again, by a search that can take a dose back.
part search

import time { DayNumber }
import ./budget { Budget, Meter, OutOfSteps, as_steps }
import ./clinic { Village }
import ./draft { Draft, Proposal }
import ./record { Dose, Record }
import ./rules { is_too_old }
import ./tables { Name, Tables, Vaccine }

pub data Way {
  doses: List<Proposal>,  // in order of their days
  spoiled: List<Name>,  // the series that these leave unfinished, because nothing better was found
}

// What a child's calendar has to achieve.
pub type Goal {
  card: read Record,
  village: read Village,
  today: DayNumber,
  counts: Map<Name, Size>,   // how many doses each series has to end with
  is_lowered: Bool = false,  // whether any of those is less than the series' own rules allow
  awaited: List<Dose> = [],  // combined vaccines that no earlier dose may put off
}

// The goal for a child, and the soonest way to it.
pub data Soonest { goal: Goal, way: Way }

pub fn soonest(card: Record, village: Village, today: DayNumber, edit budget: Budget) -> Soonest {
  from card, village

  var goal = Goal(card, village, today)
  way = goal.soonest_way(edit budget)
  Soonest { goal, way }
}

// Each series is to get as many of its doses as its own rules allow. So a series can't be made too
// old, and then excused, by putting off its doses.
pub fn Goal.new(card: Record, village: Village, today: DayNumber) -> Goal {
  first = village.next_chance(today)
  var counts = Map<Name, Size>()
  for series, rules in card.tables.series {
    given = card.days_of(series).size
    counts[series] = given + chances(card, village, series, first, rules.doses.size - given).size
  }

  Goal { card, village, today, counts }
}

pub fn Goal.awaiting(self, take awaited: List<Dose>) -> Goal {
  from self, awaited

  Goal { ..self, awaited }
}

// Returns the first days of the further doses, up to `limit`, that the series' own rules allow from
// `first` on.
fn chances(
  history: Record,
  village: Village,
  series: Name,
  first: DayNumber,
  limit: i128,
) -> List<DayNumber> {
  rules = history.tables.series.get(series) else return []
  given = history.days_of(series)
  var days = List<DayNumber>()
  while days.size < limit and rules.rule_after(given.size + days.size) is some(rule) {
    interval_ends =
      (days.last() else given.last()).map(day => day + rule.min_interval_days) else first
    due = DayNumber.of(max(history.birth.latest + rule.min_age_days, interval_ends)) else break
    day = if due <= first { first } else { village.next_chance(due) }
    if record.reason_by_age(rule, history.birth, day) is not none { break }
    days.push(day)
  }

  days
}

// Returns the soonest way from the card. A series may have to wait for another vaccine, and so
// reach its maximum age with fewer doses than its own rules allow. So while there's no way, the
// goal is lowered for the series that a maximum age could end.
pub fn Goal.soonest_way(edit self, edit budget: Budget) -> Way {
  first = @village.next_chance(@today)
  loop {
    way = @way_to_counts(@card, first, edit budget)
    is_last_try = way.spoiled.is_empty() or @is_lowered and budget.search.is_spent()
    if is_last_try or not @lower(way.spoiled, rush(@card, @village, first)) {
      return @traded(@with_stuck_series(way, @card), edit budget)
    }
  }
}

// `lower` is a quick guess: it cuts all of the spoiled series short, and no others. So this tries
// the other goals, while the budget lasts. No series loses a dose that a sound `way` gives it.
fn Goal.traded(edit self, take way: Way, edit budget: Budget) -> Way {
  if way.spoiled.is_empty() and not @is_lowered { return way }

  var higher = Goal { ..Goal(@card, @village, @today), is_lowered: true }, linked = Set<Name>()
  for series, count in @counts {
    if way.spoiled.has(series) or higher.counts.get(series) != count {
      linked.add_all(@card.tables.linked_series(series))
    }
  }

  // With no maximum age among them, there's nothing to trade.
  if not @card.tables.series.any(
    (name, rules) => linked.has(name) and rules.doses.any(rule => rule.max_age_days is not none)
  ) {
    return way
  }

  kept = if way.spoiled.is_empty() { end_of(way, @card) } else { copy @card }
  better = higher.highest_way(linked.keys(), kept, edit budget) else return way
  self = higher
  better
}

// Lowers these series, the last first, until there's a way. None goes below its count in `kept`.
// allow(may-not-terminate): Each level takes one of at most 100 series.
fn Goal.highest_way(edit self, linked: [Name], kept: Record, edit budget: Budget) -> Way? {
  if budget.search.is_spent() { return none }
  series = linked.first() else {
    // A try that finds no dose to give would otherwise cost nothing.
    budget.search.charge(@card.tables.series.size * steps_per_day(@card.tables))
    way = @way_from(@card, @village.next_chance(@today), edit budget)
    return if way.spoiled.is_empty() { way } else { none }
  }

  rules = @card.tables.series.get(series) else panic("it came from the tables")
  most = @count_for(series)
  for count in reverse min(kept.days_of(series).size, most)..=most {
    if count < most and rules.doses.get(count)?.max_age_days is none { continue }
    @counts[series] = count
    if @highest_way(linked[1..], kept, edit budget) is some(way) { return way }
  }

  @counts[series] = most
  none
}

// Takes each count down to the next at which a maximum age could end the series, or straight to
// the one at which it does in `rushed`. Returns whether any came down.
fn Goal.lower(edit self, spoiled: [Name], rushed: Record) -> Bool {
  before = copy @counts
  for series in spoiled {
    given = rushed.days_of(series).size
    rules = rushed.tables.series.get(series) else panic("it came from the tables")
    wanted = rules.doses.first_items(@count_for(series))
    last_with_limit = wanted.find_last_where(rule => rule.max_age_days is not none) else continue
    if last_with_limit < given { continue }
    @counts[series] = if @is_ended_by_age(rushed, series) { given } else { last_with_limit }
    @is_lowered = true
  }

  @counts != before
}

// A series that meets a lowered count is excused only if the way leaves it past its maximum age.
// The search doesn't aim for that, or it would put doses off to get there.
fn Goal.with_stuck_series(self, take way: Way, history: Record) -> Way {
  if not @is_lowered { return way }

  end = end_of(way, history)
  spoiled = @counts.keys().filter(
    series => way.spoiled.has(series) or end.needs(series) and not @is_ended_by_age(end, series)
  )
  Way { ..way, spoiled }
}

fn end_of(way: Way, history: Record) -> Record {
  from history

  var end = copy history
  for visit in way.doses.chunks_by(dose => dose.day) {
    draft.give_proposed(edit end, visit[0].day, visit)
  }

  end
}

// With no clinic today, what's due is the start of a way of its own.
pub fn Goal.way_from_today(self, edit budget: Budget) -> Way {
  var way = @way_to_counts(@card, @today, edit budget)
  if not way.spoiled.is_empty() { return way }

  var after = copy @card
  draft.give_proposed(edit after, @today, way.doses)
  way.spoiled = @spoiled_when_asked_again(after, @today, edit budget)
  @mended(way, @card, @today, edit budget)
}

// A dose today can bring a later one within its maximum age. So once it's on the card, the child
// may have a higher goal on that `day` than this one, which has to be within reach too.
pub fn Goal.spoiled_when_asked_again(
  self,
  card: Record,
  day: DayNumber,
  edit budget: Budget,
) -> List<Name> {
  var goal = Goal(card, @village, day)
  is_higher = @counts.keys()
    .any(series => goal.doses_short(card, series) > max(@doses_short(card, series), 0))
  if is_higher { goal.soonest_way(edit budget).spoiled } else { [] }
}

// Returns the soonest way on from `history`, with doses on `first` and on clinic days after it.
fn Goal.way_from(self, history: Record, first: DayNumber, edit budget: Budget) -> Way {
  @with_stuck_series(@way_to_counts(history, first, edit budget), history)
}

// The same, but just its doses, or none if it spoils a series.
pub fn Goal.doses_from(
  self,
  history: Record,
  first: DayNumber,
  edit budget: Budget,
) -> List<Proposal>? {
  way = @way_from(history, first, edit budget)
  if way.spoiled.is_empty() { way.doses } else { none }
}

// Like `way_from`, without asking whether a lowered series ends past its maximum age.
pub fn Goal.way_to_counts(self, history: Record, first: DayNumber, edit budget: Budget) -> Way {
  rushed = rush(history, @village, first, @awaited)
  doses = draft.proposals(rushed.doses[history.doses.size..])

  // Each awaited dose takes another look at each day's vaccines.
  steps = as_steps(doses.size * steps_per_day(history.tables))
  budget.search.charge(steps * (1 + @awaited.size))
  spoiled = history.tables.series.keys().filter(series => @doses_short(rushed, series) > 0)
  @mended(Way { doses, spoiled }, history, first, edit budget)
}

// Searches for other doses for each spoiled series, and for those that are linked to it.
fn Goal.mended(self, take way: Way, history: Record, first: DayNumber, edit budget: Budget) -> Way {
  var searched = Set<Name>()
  for series in copy way.spoiled {
    if searched.has(series) { continue }
    linked = history.tables.linked_series(series)
    searched.add_all(linked)

    var search = Search { goal: self, linked }
    found = search.run(history, first, edit budget) else continue
    way.doses.retain(dose => {
      vaccine = history.tables.vaccine(dose.vaccine) else panic("it came from the tables")
      not is_linked(vaccine, linked)
    })

    way.doses.extend(found[history.doses.size..])
    way.doses.sort_by(dose => dose.day)
    way.spoiled.retain(name => not linked.has(name))
  }

  way
}

// Whether more clinic days would take the child from the end of this plan to the goal.
pub fn Goal.can_be_reached_after(self, plan: Draft, edit budget: Budget) -> Bool {
  start = DayNumber.of(plan.first_free_day()) else return false
  @way_from(plan.record, @village.next_chance(start), edit budget).spoiled.is_empty()
}

pub fn rushed_doses(history: Record, village: Village, first: DayNumber) -> List<Proposal> {
  draft.proposals(rush(history, village, first).doses[history.doses.size..])
}

// Gives each dose as soon as it's allowed, whatever that does to later ones.
fn rush(history: Record, village: Village, first: DayNumber, awaited: [Dose] = []) -> Record {
  var end = copy history, day = first
  loop {
    waiting = waiting_on(end, day, awaited)
    draft.give_what_is_due(edit end, day, vaccine => not waiting.has(vaccine.name))
    day = draft.ready_days(end, village, day + 1, vaccine => not waiting.has(vaccine.name)).min()
      else return end
  }
}

// Returns the vaccines that would put off an awaited dose, if they were given on that day.
fn waiting_on(history: Record, day: DayNumber, awaited: [Dose]) -> List<Name> {
  if awaited.is_empty() { return [] }
  history.tables.vaccines
    .filter(
      vaccine => draft.worth(history, vaccine) > 0
        and awaited.any(dose => draft.puts_off(history, Dose { vaccine, day }, dose))
    )
    .map(vaccine => vaccine.name)
}

fn Goal.count_for(self, series: Name) -> Size {
  @counts.get(series) else panic("each series has a goal")
}

fn Goal.doses_short(self, history: Record, series: Name) -> Int {
  @count_for(series) - history.days_of(series).size
}

fn Goal.is_ended_by_age(self, end: Record, series: Name) -> Bool {
  age_at_next_chance(end, @village, @today, series) is not none
}

// Says whether the child's age excuses an unfinished series. Only its own rules count: if another
// vaccine kept its next dose waiting until the child was too old, a clinician should choose.
pub fn age_at_next_chance(
  history: Record,
  village: Village,
  today: DayNumber,
  series: Name,
) -> record.Reason? {
  claim if result == :too_old {
    is_too_old(history.tables, history.birth, history.doses, series, village, today)
  }

  claim if result == :age_unclear { history.birth.earliest < history.birth.latest }

  due = try DayNumber.of(max(today, try history.due_day(series)))
  rule = try history.next_rule(series)
  reason = try record.reason_by_age(rule, history.birth, village.next_chance(due))

  // With an earlier birthday the dose would be due sooner, and an earlier clinic may be in time.
  interval_ends = history.days_of(series).last().map(day => day + rule.min_interval_days) else today
  soonest =
    try DayNumber.of(max(today, max(history.birth.earliest + rule.min_age_days, interval_ends)))
  is_past = record.reason_by_age(rule, history.birth, village.next_chance(soonest)) == :too_old
  if reason == :too_old and not is_past { :age_unclear } else { reason }
}
