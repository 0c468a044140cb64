// A search through the doses of some linked series, which no other series has any bearing on. It
// tries the soonest day and the best vaccine first, so the first way that it finds is the soonest.
part of way

type Search {
  goal: read Goal,
  linked: read Set<Name>,
  tried: Set<List<Int>>,  // the states that it has gone on from
  steps_left: Int,
}

type OutOfSteps {}

fn Search.new(goal: Goal, linked: Set<Name>, steps_left: Int) -> Search {
  Search { goal, linked, tried: Set(), steps_left }
}

fn Search.run(edit self, history: Record, first: DayNumber) -> List<Proposal>? {
  (@give_some(history, choices_on(history, @linked, first))
      else @go_on(history, first + 1)) catch _ {
    none
  }
}

fn Search.spend(edit self, steps: Size) fails OutOfSteps {
  @steps_left -= steps
  if @steps_left < 0 { fail OutOfSteps {} }
}

fn choices_on(history: Record, linked: Set<Name>, day: DayNumber) -> List<Dose> {
  from history

  draft.choices(
    history,
    history.tables.vaccines,
    day,
    vaccine => vaccine.components.has_any(linked),
  )
}

// Gives one or more of a day's choices, and goes on to the end.
fn Search.give_some(edit self, history: Record, choices: [Dose]) -> List<Proposal>? {
  for at, dose in choices {
    @spend(history.doses.size + history.tables.series.size)
    var next = copy history
    if next.add(dose) is not none or not @has_room(next, dose.day) { continue }
    end = @give_some(next, choices[at + 1..]) else @go_on(next, dose.day + 1)
    if end is not none { return end }
  }

  none
}

// A visit needs to be tried only on a day when some vaccine becomes ready. On any later day, the
// same doses would only hold up the ones after them.
fn Search.go_on(edit self, history: Record, start: Int) -> List<Proposal>? {
  if not @linked.any(series => @goal.is_missed(history, series)) {
    return draft.proposals(history.doses)
  }

  if not @tried.put(@state(history, start)) { return none }

  days =
    draft.ready_days(history, @goal.village, start, vaccine => vaccine.components.has_any(@linked))
  for day in Set.of(days.sorted()) {
    @spend(history.tables.vaccines.size)
    if @give_some(history, choices_on(history, @linked, day)) is some(end) { return end }
  }

  none
}

// All that later doses depend on.
fn Search.state(self, history: Record, start: Int) -> List<Int> {
  var state: List<Int> = [start]
  for series in @linked {
    days = history.days_of(series)
    state.push(days.size)
    if days.last() is some(last) { state.push(last) }
  }

  state
}

// How many more doses a series has to get, and how many it can take.
data Tally { short: Int, room: Int }

// Whether the counts could still come out right, if each series waited only for its own rules.
// This is what keeps a search short. With no maximum ages, it spots every dead end at once.
fn Search.has_room(edit self, history: Record, day: DayNumber) -> Bool {
  limit = @linked.map(series => max(@goal.doses_short(history, series), 0)).sum()
  tallies = @linked.map(series => Tally {
    short: @goal.doses_short(history, series),
    room: room(history, @goal.village, series, day, limit),
  })

  @spend(tallies.sum(tally => tally.room) + history.tables.vaccines.size)
  offered = history.tables.vaccines.filter_map(vaccine => {
    positions = vaccine.components.filter_map(series => @linked.position(series))
    if vaccine.card_only or positions.is_empty() { none } else { positions }
  })

  @can_fill(tallies, offered)
}

// Each vaccine is given as the positions of its components in `tallies`.
fn Search.can_fill(edit self, tallies: [Tally], vaccines: [List<Int>]) -> Bool {
  @spend(tallies.size + vaccines.size)
  var usable = vaccines.filter(vaccine => vaccine.all(at => tallies[at].room > 0))
  var options = List.filled(tallies.size, 0)
  for vaccine in usable {
    for at in vaccine { options[at] += 1 }
  }

  // The series with the fewest vaccines to choose from is the quickest to rule a choice out.
  short = List.filled_by(tallies.size, at => at).filter(at => tallies[at].short > 0)
  series = short.min_by(at => options[at]) else return true
  chosen = usable.find_where(vaccine => vaccine.has(series)) else return false

  // Either that vaccine is given once more, or it's never given again.
  var after = copy tallies
  for at in usable[chosen] {
    after[at] = Tally { short: after[at].short - 1, room: after[at].room - 1 }
  }

  if @can_fill(after, usable) { return true }
  _ = usable.remove(chosen)
  @can_fill(tallies, usable)
}
