// Checks a vaccination card against the tables.
import time { DayNumber }
import ./age { Birth }
import ./record { Dose, Record }
import ./referral { Referral }
import ./tables { Name, Tables }

// A dose as the card has it. It has no day if the date is missing or can't be read.
pub data Entry { vaccine: Name, day: DayNumber? }

// Returns the child's record, if the tables cover the child and every entry, in whatever order.
pub fn read(tables: Tables, birth: Birth, entries: [Entry], today: DayNumber) -> Record
    fails Referral {
  var doses = List<Dose>()
  for entry in entries {
    vaccine = tables.vaccine(entry.vaccine) else fail Referral.unknown_vaccine(entry.vaccine)
    day = entry.day else fail Referral.undated_dose(entry.vaccine)
    doses.push(Dose { vaccine, day })
  }

  doses.sort_by(dose => dose.day)
  var history = Record(tables, born_by(birth, doses.first()?.day else birth.latest))
  if today - history.birth.latest > tables.max_age_days { fail Referral.older_than_tables }
  if today - history.birth.earliest > tables.max_age_days { fail Referral.age_unclear }

  for dose in doses {
    if history.add(dose) is some(objection) {
      fail Referral.dose_outside_rules(dose.vaccine.name, dose.day, objection)
    }
  }

  history
}

// A child is born before its first dose, so a dose at birth rules out the later birthdays. A dose
// before all of them is left for the record to refuse.
fn born_by(birth: Birth, first_dose: DayNumber) -> Birth {
  if birth.earliest <= first_dose < birth.latest {
    Birth { ..birth, latest: first_dose }
  } else {
    birth
  }
}
