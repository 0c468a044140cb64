// Keeps what's due today from clashing with the visits. A worker gives all that's due, crosses each
// of those vaccines off the first visit that lists it, and keeps the rest.
import time { DayNumber }
import ./budget { Budget, OutOfSteps }
import ./draft { Draft, Proposal }
import ./finish
import ./record { Dose, Record }
import ./rules { is_safe_and_wanted }
import ./safety { crossed_off, is_one_plan, spoils_nothing }
import ./tables { Name }
import ./way { Goal }

spec fn can_be_due(plan: Draft, due: [Dose]) -> Bool {
  (every dose in due { dose.day == plan.today })
    and is_safe_and_wanted(plan.card, due)
    and spoils_nothing(plan.card, due, plan.village, plan.today)
}

spec fn are_in_tables(card: Record, doses: [Dose]) -> Bool {
  every dose in doses { card.tables.vaccines.has(dose.vaccine) }
}

spec fn fits(plan: Draft, due: [Dose]) -> Bool {
  is_one_plan(plan.card, due, plan.planned(), plan.village, plan.today)
}

// Returns what's due. `usual` is the best choice if there were no visits to keep.
pub fn avoid(take plan: Draft, goal: Goal, take usual: List<Dose>) -> List<Dose> {
  from plan, usual
  proved require can_be_due(plan, usual)
  proved require spoils_nothing(plan.card, plan.planned(), plan.village, plan.today)
  claim can_be_due(old plan, result) and fits(old plan, result)

  if plan.planned().is_empty() { return usual }

  if not plan.village.has_clinic_on(plan.today) {
    var usual_budget = Budget(), best_budget = Budget()
    if is_sound(plan, goal, usual, edit usual_budget) { return usual }

    best = doses_named(plan.card, plan.today, best_choice(plan, goal))
    if is_sound(plan, goal, best, edit best_budget) { return best }
  }

  // Today's own visit, which is empty if there's no clinic, clashes with nothing.
  count = plan.planned().partition_point(dose => dose.day == plan.today)
  proof first_doses_fit(plan, count)
  plan.planned()[..count]
}

proof fn first_doses_fit(plan: Draft, count: Size) {
  require spoils_nothing(plan.card, plan.planned(), plan.village, plan.today)
  require count <= plan.planned().size
  require every dose in plan.planned()[..count] { dose.day == plan.today }
  claim can_be_due(plan, plan.planned()[..count])
  claim fits(plan, plan.planned()[..count])

  (card, visits) = (plan.card, plan.planned())
  last = visits.last()?.day else plan.today
  finish.could_be_finished_before(
    card.tables,
    card.birth,
    card.doses + visits[..count],
    visits[count..],
    plan.village,
    plan.today,
    last,
  )
  finish.can_be_finished_later(
    card.tables,
    card.birth,
    card.doses + visits,
    plan.village,
    plan.today,
    last,
  )
  first_doses_are_crossed_off(visits, count)
}

proof fn first_doses_are_crossed_off(visits: [Dose], count: Size) {
  require count <= visits.size
  claim identical(crossed_off(visits, visits[..count]), visits[count..])

  if count > 0 { first_doses_are_crossed_off(visits, count - 1) }
}

// Takes each vaccine, the best first, if it's part of a sound choice with those taken so far.
fn best_choice(plan: Draft, goal: Goal) -> List<Name> {
  // A search that runs out of steps mustn't cost the later vaccines their own turns.
  var taken = List<Name>(), budget = Budget(), search_budget = Budget()
  tables = plan.card.tables
  choices = draft.choices(plan.card, tables.vaccines, plan.today, _ => true)
  for at, dose in choices {
    linked = tables.linked_series(dose.vaccine.components.key_at(0))
    later = choices[at + 1..]
      .filter(other => other.vaccine.components.has_any(linked))
      .map(other => other.vaccine.name)
    more = with_vaccine(plan, taken, dose.vaccine.name, later) else continue
    if is_sound(plan, goal, doses_named(plan.card, plan.today, more), edit budget) {
      taken = more
    } else {
      taken = (best_with_more(plan, goal, more, later, edit search_budget) catch OutOfSteps(_) {
        none
      }) else continue
    }
  }

  taken
}

// A vaccine that would spoil a series may not do so along with some of the `later` ones.
// allow(may-not-terminate): Each level takes one of at most 100 vaccines.
fn best_with_more(
  plan: Draft,
  goal: Goal,
  taken: [Name],
  later: [Name],
  edit budget: Budget,
) -> List<Name>? {
  for at, vaccine in later {
    budget.search.spend(plan.record.doses.size * plan.card.tables.series.size)
    more = with_vaccine(plan, taken, vaccine, later[at + 1..]) else continue
    if best_with_more(plan, goal, more, later[at + 1..], edit budget) is some(found) {
      return found
    }

    if is_sound(plan, goal, doses_named(plan.card, plan.today, more), edit budget) { return more }
  }

  none
}

// Adds the vaccine, and those of the `later` ones that have to come with it. If a visit's dose is
// ruled out by what's due, no further vaccine can help but its own, which crosses it off.
fn with_vaccine(plan: Draft, taken: [Name], vaccine: Name, later: [Name]) -> List<Name>? {
  var more = copy taken, next = copy vaccine
  while not more.has(next) {
    more.push(next)
    due = doses_named(plan.card, plan.today, more)
    var end = copy plan.card
    next = give(edit end, due + cross_off(plan.planned(), due)) else return more
    if not later.has(next) { break }
  }

  none
}

// Returns them in order of preference.
fn doses_named(card: Record, day: DayNumber, names: [Name]) -> List<Dose> {
  from card
  claim are_in_tables(card, result) and every dose in result { dose.day == day }

  draft.choices(card, card.tables.vaccines, day, vaccine => names.has(vaccine.name))
}

// Whether a worker can follow the reply with these doses due, and may stop after any day's doses.
fn is_sound(plan: Draft, goal: Goal, due: [Dose], edit budget: Budget) -> Bool {
  proved require are_in_tables(plan.card, due) and every dose in due { dose.day == plan.today }
  claim if result { can_be_due(plan, due) and fits(plan, due) }

  followed = due + cross_off(plan.planned(), due)
  var end = copy plan.card
  if give(edit end, followed) is not none { return false }

  // The series that go on after the visits still have to get as many doses.
  start = DayNumber.of(plan.first_free_day()) else return false
  rest = goal.way_to_counts(end, plan.village.next_chance(start), edit budget)
  if not rest.spoiled.is_empty() { return false }

  hint = draft.proposals(followed) + rest.doses
  for count in (due.size + 1)..followed.size {
    is_last_of_day = followed[count - 1].day < followed[count].day
    if is_last_of_day and not can_stop_after(plan, goal, followed[..count], hint, edit budget) {
      return false
    }
  }

  can_stop_after(plan, goal, due, hint, edit budget)
    and can_stop_after(plan, goal, followed, hint, edit budget)
}

// Whether these doses leave every series a way to be finished, which asking again would find.
fn can_stop_after(
  plan: Draft,
  goal: Goal,
  doses: [Dose],
  hint: [Proposal],
  edit budget: Budget,
) -> Bool {
  proved require are_in_tables(plan.card, doses)
  claim if result {
    is_safe_and_wanted(plan.card, doses)
      and spoils_nothing(plan.card, doses, plan.village, doses.last()?.day else plan.today)
  }

  var after = copy plan.card
  if budget.search.is_spent_twice() or give(edit after, doses) is not none { return false }
  day = doses.last()?.day else plan.today
  finish.check(after, plan.village, day, day, hint, edit budget) catch _ { return false }
  goal.spoiled_when_asked_again(after, day, edit budget).is_empty()
}

fn cross_off(visits: [Dose], due: [Dose]) -> List<Dose> {
  from visits
  claim identical(result, crossed_off(visits, due))
  claim every dose in result { visits.has(dose) }

  var left = copy visits
  for given in due {
    if left.find_where(dose => dose.vaccine.name == given.vaccine.name) is some(at) {
      _ = left.remove(at)
    }
  }

  left
}

// Gives the doses in turn, and returns the first vaccine that isn't allowed or isn't needed.
fn give(edit history: Record, doses: [Dose]) -> Name? {
  from doses
  proved require are_in_tables(history, doses)
  claim draft.continues(history, old history)
  claim if result is none { identical(history.doses, (old history).doses + doses) }

  for at, dose in doses {
    invariant draft.continues(history, old history)
    invariant identical(history.doses, (old history).doses + doses[..at])

    if draft.worth(history, dose.vaccine) == 0 or history.add(dose) is not none {
      return dose.vaccine.name
    }
  }

  none
}
