// A calendar that's being made, one visit at a time.
import time { DayNumber }
import ./clinic { Village }
import ./record { Dose, Record }
import ./rules { are_in_order, are_wanted, need_no_grace, visits_in }
import ./tables { Name, Vaccine }

// A dose that a search has chosen. It's planned only if the record allows it.
pub data Proposal { vaccine: Name, day: DayNumber }

pub fn proposals(doses: [Dose]) -> List<Proposal> {
  doses.map(dose => Proposal { vaccine: dose.vaccine.name, day: dose.day })
}

pub type Draft {
  pub readonly village: read Village,
  pub readonly today: DayNumber,
  pub readonly card: read Record,
  pub readonly record: Record,  // the card's doses, and then the planned ones
}
  claim continues(@record, @card)
  claim are_in_order(@record.doses[@card.doses.size..])
  claim every dose in @record.doses[@card.doses.size..] {
    dose.day >= @today and @village.is_clinic_day(dose.day)
  }

// Whether `later` is the same child's record, with only wanted doses added, and none early.
pub spec fn continues(later: Record, earlier: Record) -> Bool {
  identical(later.tables, earlier.tables)
    and later.birth == earlier.birth
    and earlier.doses.size <= later.doses.size
    and identical(later.doses[..earlier.doses.size], earlier.doses)
    and need_no_grace(later.tables, later.birth, later.doses, earlier.doses.size)
    and are_wanted(later.tables, later.doses, earlier.doses.size)
}

pub spec fn Draft.has_same_task(self, other: Draft) -> Bool {
  identical(@card, other.card) and identical(@village, other.village) and @today == other.today
}

pub fn Draft.new(card: Record, village: Village, today: DayNumber) -> Draft {
  Draft { village, today, card, record: card }
}

pub fn Draft.planned(self) -> [Dose] { @record.doses[@card.doses.size..] }

pub fn Draft.visit_count(self) -> Size {
  claim result == visits_in(@planned())

  @planned().chunks_by(dose => dose.day).size
}

// Plans the doses that are proposed for that day, if it's a known clinic day after the other
// visits.
pub fn Draft.visit(edit self, day: DayNumber, doses: [Proposal]) {
  claim @has_same_task(old self)

  if day >= @first_free_day() and @village.has_clinic_on(day) {
    give_proposed(edit @record, day, doses)
  }
}

// Plans each of a way's visits, as far as the known clinic days go.
pub fn Draft.after(take self, doses: [Proposal]) -> Draft {
  from self
  claim result.has_same_task(old self)

  for visit in doses.chunks_by(dose => dose.day) { @visit(visit[0].day, visit) }
  self
}

// Returns, for each vaccine that the child still needs, the first clinic day after the planned
// visits on which it could be given.
pub fn Draft.ready_days(self) -> List<DayNumber> {
  ready_days(@record, @village, @first_free_day(), _ => true)
    .filter(day => @village.has_clinic_on(day))
}

pub fn give_proposed(edit history: Record, day: DayNumber, doses: [Proposal]) {
  give_what_is_due(
    edit history,
    day,
    vaccine => doses.any(dose => dose.day == day and dose.vaccine == vaccine.name),
  )
}

pub fn Draft.first_free_day(self) -> Int {
  if @planned().last() is some(last) { last.day + 1 } else { @today }
}

// Returns, for each chosen vaccine that the child still needs and can have, its first chance from
// `start` on.
pub fn ready_days(
  history: Record,
  village: Village,
  start: Int,
  is_chosen: fn(Vaccine) -> Bool,
) -> List<DayNumber> {
  history.tables.vaccines.filter_map(vaccine => {
    if not is_chosen(vaccine) or worth(history, vaccine) == 0 { return none }
    day = village.next_chance(try DayNumber.of(max(start, try history.earliest_day(vaccine))))
    if history.objection(Dose { vaccine, day }) is none { day } else { none }
  })
}

// Gives all of the chosen vaccines that the child can have on that day, the best first.
pub fn give_what_is_due(edit history: Record, day: DayNumber, is_chosen: fn(Vaccine) -> Bool) {
  claim continues(history, old history)
  claim every dose in history.doses[(old history).doses.size..] { dose.day == day }

  vaccines = history.tables.vaccines[..]
  for dose in choices(history, vaccines, day, is_chosen) {
    // The record refuses one that shares a component with a better one.
    if worth(history, dose.vaccine) > 0 { _ = history.add(dose) }
  }
}

// Returns the chosen vaccines that the child could have on that day. First comes the one that
// covers the most of what the child needs, and then the one with the least besides. The tables'
// order breaks a tie.
pub fn choices(
  history: Record,
  vaccines: [Vaccine],
  day: DayNumber,
  is_chosen: fn(Vaccine) -> Bool,
) -> List<Dose> {
  from vaccines
  claim every dose in result { dose.day == day and vaccines.has(dose.vaccine) }

  vaccines
    .map(vaccine => Dose { vaccine, day })
    .filter(
      dose => is_chosen(dose.vaccine)
        and worth(history, dose.vaccine) > 0
        and history.objection(dose) is none
    )
    .sorted_by(dose => (-worth(history, dose.vaccine), dose.vaccine.components.size))
}

// Whether giving this dose would rule out the `awaited` one, of another vaccine on a later day.
pub fn puts_off(history: Record, dose: Dose, awaited: Dose) -> Bool {
  if dose.day >= awaited.day or dose.vaccine.name == awaited.vaccine.name { return false }

  // Most vaccines aren't allowed on most days, and those needn't cost a copy.
  if history.objection(dose) is not none { return false }
  var after = copy history
  after.add(dose) is none and after.objection(awaited) is not none
}

// Counts the series in which offering this vaccine would fill a need.
pub fn worth(history: Record, vaccine: Vaccine) -> Size {
  if vaccine.card_only { 0 } else { vaccine.components.count(series => history.needs(series)) }
}
