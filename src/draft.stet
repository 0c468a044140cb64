// A calendar that's being made, one visit at a time.
import time { DayNumber }
import ./clinic { Village }
import ./record { Dose, Record }
import ./tables { Vaccine }

pub type Draft {
  pub readonly village: read Village,
  pub readonly today: DayNumber,
  pub readonly record: Record,  // the card's doses, and then the planned ones
  pub readonly card_size: Size,
}

pub fn Draft.new(take history: Record, village: Village, today: DayNumber) -> Draft {
  card_size = history.doses.size
  Draft { village, today, record: history, card_size }
}

pub fn Draft.planned(self) -> [Dose] { @record.doses[@card_size..] }

pub fn Draft.visit_count(self) -> Size { @planned().chunks_by(dose => dose.day).size }

// Plans all that the child can have on that clinic day, which may be nothing.
pub fn Draft.visit(edit self, day: DayNumber) {
  require day >= @today and @village.has_clinic_on(day)

  give_what_is_due(edit @record, day)
}

// Adds visits until nothing more can be given, each as soon as it can be.
pub fn Draft.finish(edit self) {
  while @ready_days().min() is some(day) { @visit(day) }
}

// Returns, for each vaccine that the child still needs, the first clinic day after the planned
// visits on which it could be given.
pub fn Draft.ready_days(self) -> List<DayNumber> {
  @record.tables.vaccines.filter_map(vaccine => {
    day = try @village.next_clinic_day(try @first_free_day(vaccine))
    if @record.objection(Dose { vaccine, day }) is none { day } else { none }
  })
}

// Returns the day from which to look for a clinic, or none if the vaccine won't be proposed.
pub fn Draft.first_free_day(self, vaccine: Vaccine) -> DayNumber? {
  if worth(@record, vaccine) == 0 { return none }
  start = if @planned().last() is some(last) { last.day + 1 } else { @today }
  DayNumber.of(max(start, try @record.earliest_day(vaccine)))
}

pub fn give_what_is_due(edit history: Record, day: DayNumber) {
  vaccines = history.tables.vaccines[..]
  while best_dose(history, vaccines, day) is some(dose) {
    if history.add(dose) is not none { panic("best_dose returns only an allowed dose") }
  }
}

// Chooses the vaccine that covers the most of what the child needs, and then the one with the
// least besides. The tables' order breaks a tie.
fn best_dose(history: Record, vaccines: [Vaccine], day: DayNumber) -> Dose? {
  from vaccines

  allowed = vaccines
    .map(vaccine => Dose { vaccine, day })
    .filter(dose => worth(history, dose.vaccine) > 0 and history.objection(dose) is none)
  allowed.min_by(dose => (-worth(history, dose.vaccine), dose.vaccine.components.size))
}

// Counts the series in which offering this vaccine would fill a need.
fn worth(history: Record, vaccine: Vaccine) -> Size {
  if vaccine.card_only { 0 } else { vaccine.components.count(series => history.needs(series)) }
}
