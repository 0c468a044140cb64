// A calendar that's being made, one visit at a time.
import time { DayNumber }
import ./clinic { Village }
import ./record { Dose, Record }
import ./rules { are_wanted, is_wanted }
import ./tables { Vaccine }

pub type Draft {
  pub readonly village: read Village,
  pub readonly today: DayNumber,
  pub readonly card: read Record,
  pub readonly record: Record,  // the card's doses, and then the planned ones
}
  claim continues(@record, @card)
  claim every dose in @record.doses[@card.doses.size..] {
    dose.day >= @today and @village.has_clinic_on(dose.day)
  }

// Whether `later` is the same child's record, with only wanted doses added.
pub spec fn continues(later: Record, earlier: Record) -> Bool {
  identical(later.tables, earlier.tables)
    and later.birth == earlier.birth
    and earlier.doses.size <= later.doses.size
    and identical(later.doses[..earlier.doses.size], earlier.doses)
    and are_wanted(later.tables, later.doses, earlier.doses.size)
}

pub spec fn Draft.has_same_task(self, other: Draft) -> Bool {
  identical(@card, other.card) and identical(@village, other.village) and @today == other.today
}

pub fn Draft.new(card: Record, village: Village, today: DayNumber) -> Draft {
  Draft { village, today, card, record: card }
}

pub fn Draft.planned(self) -> [Dose] { @record.doses[@card.doses.size..] }

pub fn Draft.visit_count(self) -> Size { @planned().chunks_by(dose => dose.day).size }

pub spec fn Draft.can_visit(self, day: DayNumber) -> Bool {
  day >= @today and @village.has_clinic_on(day)
}

// Plans all that the child can have on that clinic day, which may be nothing.
pub fn Draft.visit(edit self, day: DayNumber) {
  proved require @can_visit(day)
  claim @has_same_task(old self)

  give_what_is_due(edit @record, day)
}

// Adds visits until nothing more can be given, each as soon as it can be.
pub fn Draft.finish(edit self) {
  claim @has_same_task(old self)

  while @ready_days().min() is some(day) { @visit(day) }
}

// Returns, for each vaccine that the child still needs, the first clinic day after the planned
// visits on which it could be given.
pub fn Draft.ready_days(self) -> List<DayNumber> {
  claim every day in result { @can_visit(day) }

  ready_days(@record, @record.tables.vaccines, @village, @first_free_day())
    .filter(day => @village.has_clinic_on(day))
}

pub fn Draft.first_free_day(self) -> Int {
  if @planned().last() is some(last) { last.day + 1 } else { @today }
}

// Returns, for each of these vaccines that the child still needs and can have, its first chance
// from `start` on.
pub fn ready_days(
  history: Record,
  vaccines: [Vaccine],
  village: Village,
  start: Int,
) -> List<DayNumber> {
  claim every day in result { day >= start }

  vaccines.filter_map(vaccine => {
    if worth(history, vaccine) == 0 { return none }
    day = village.next_chance(try DayNumber.of(max(start, try history.earliest_day(vaccine))))
    if history.objection(Dose { vaccine, day }) is none { day } else { none }
  })
}

pub fn give_what_is_due(edit history: Record, day: DayNumber) {
  claim continues(history, old history)
  claim every dose in history.doses[(old history).doses.size..] { dose.day == day }

  vaccines = history.tables.vaccines[..]
  while best_dose(history, vaccines, day) is some(dose) {
    if history.add(dose) is not none { panic("best_dose returns only an allowed dose") }
  }
}

// Chooses the vaccine that covers the most of what the child needs, and then the one with the
// least besides. The tables' order breaks a tie.
fn best_dose(history: Record, vaccines: [Vaccine], day: DayNumber) -> Dose? {
  from vaccines
  proved require identical(vaccines, history.tables.vaccines)
  claim if result is some(dose) {
    dose.day == day and is_wanted(history.tables, history.doses, dose.vaccine)
  }

  allowed = vaccines
    .map(vaccine => Dose { vaccine, day })
    .filter(dose => worth(history, dose.vaccine) > 0 and history.objection(dose) is none)
  allowed.min_by(dose => (-worth(history, dose.vaccine), dose.vaccine.components.size))
}

// Counts the series in which offering this vaccine would fill a need.
fn worth(history: Record, vaccine: Vaccine) -> Size {
  if vaccine.card_only { 0 } else { vaccine.components.count(series => history.needs(series)) }
}
