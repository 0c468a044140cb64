// Checks a vaccination card against the tables.
import time { DayNumber }
import ./age { Birth }
import ./record { Dose, Record }
import ./referral { Referral }
import ./rules { are_in_order, follow_tables }
import ./tables { Name, Tables }

// A dose as the card has it. It has no day if the date is missing or can't be read.
pub data Entry { vaccine: Name, day: DayNumber? }

pub spec fn as_entry(dose: Dose) -> Entry { Entry { vaccine: dose.vaccine.name, day: dose.day } }

// Returns the child's record, if the tables cover the child and every entry, in whatever order.
pub fn read(tables: Tables, birth: Birth, entries: [Entry], today: DayNumber) -> Record
    fails Referral {
  // A Record follows the tables by its own claim, so these say that it's the record of this card.
  claim if succeeds { identical(result.tables, tables) }
  claim if succeeds { is_permutation(result.doses, doses_in(tables, entries)) }
  claim if succeeds { is_permutation(result.doses.map(as_entry), entries) }
  claim if succeeds { are_in_order(result.doses) }
  claim if succeeds { today - birth.earliest <= tables.max_age_days }

  // A card that the tables cover is accepted, even if its doses need the grace.
  claim if doses_in(tables, entries) returns listed {
    in_order = by_day(listed)
    possible = born_by(birth, in_order.first()?.day else birth.latest)
    if today - birth.earliest <= tables.max_age_days and follow_tables(tables, possible, in_order) {
      succeeds
    }
  }

  // An exact age is never called rough.
  claim if fails :age_unclear { birth.earliest < birth.latest }
  claim if fails :dose_outside_rules(_, _, objection) {
    objection.reason != :age_unclear or birth.earliest < birth.latest
  }

  // No birthday is ruled out, unless the card has a dose before it.
  claim if succeeds {
    result.birth.earliest == birth.earliest and result.birth.latest <= birth.latest
  }

  claim if succeeds {
    result.birth.latest == birth.latest or result.doses.any(dose => dose.day == result.birth.latest)
  }

  doses = by_day(doses_in(tables, entries))

  // Sorting the doses only reorders the entries that they came from.
  prove identical(doses_in(tables, entries).map(as_entry), entries)
  var history = Record(tables, narrowed(tables, birth, doses.first()?.day, today))
  for at, dose in doses {
    invariant identical(history.doses, doses[..at])

    if history.add(dose, tables.grace_days) is some(objection) {
      fail Referral.dose_outside_rules(dose.vaccine.name, dose.day, objection)
    }
  }

  history
}

// Returns the birthdays that the card leaves possible, even if some of its doses are in doubt. It
// fails for what puts every series in doubt, whatever else is on the card.
pub fn birthdays(tables: Tables, birth: Birth, entries: [Entry], today: DayNumber) -> Birth
    fails Referral {
  claim if succeeds {
    every entry in entries {
      tables.vaccines.any(vaccine => vaccine.name == entry.vaccine)
        and (entry.day else result.latest) >= result.latest
    }
  }

  claim if succeeds { today - birth.earliest <= tables.max_age_days }

  // No birthday is ruled out, unless the card has a dose before it.
  claim if succeeds {
    result.earliest == birth.earliest and result.latest <= birth.latest
  }

  claim if succeeds {
    result.latest == birth.latest or entries.any(entry => entry.day == result.latest)
  }

  for entry in entries {
    if tables.vaccine(entry.vaccine) is none { fail Referral.unknown_vaccine(entry.vaccine) }
  }

  dated = doses_in(tables, entries.filter(entry => entry.day is not none))
  first = dated.min_by(dose => dose.day)
  possible = narrowed(tables, birth, first?.day, today)
  if first is some(dose) and dose.day < birth.earliest {
    objection =
      Record(tables, birth).objection(dose) else panic("no rule allows a dose before birth")
    fail Referral.dose_outside_rules(dose.vaccine.name, dose.day, objection)
  }

  possible
}

// Returns the birthdays that the card's first dose leaves, if the tables cover them all. A child is
// born before its first dose, so a dose at birth rules out the later birthdays. A dose before all
// of them is left for the record to refuse.
fn narrowed(tables: Tables, birth: Birth, first_dose: DayNumber?, today: DayNumber) -> Birth
    fails Referral {
  latest = if first_dose is some(day) and day >= birth.earliest {
    min(day, birth.latest)
  } else {
    birth.latest
  }

  if today - latest > tables.max_age_days { fail Referral.older_than_tables }
  if today - birth.earliest > tables.max_age_days { fail Referral.age_unclear }
  Birth { ..birth, latest }
}

fn doses_in(tables: Tables, entries: [Entry]) -> List<Dose> fails Referral {
  claim succeeds == every entry in entries {
    entry.day is not none and tables.vaccines.any(vaccine => vaccine.name == entry.vaccine)
  }

  claim if succeeds {
    result.size == entries.size and every at, dose in result {
      dose.vaccine.name == entries[at].vaccine
        and entries[at].day == dose.day
        and tables.vaccines.has(dose.vaccine)
    }
  }

  var doses = List<Dose>()
  for entry in entries {
    vaccine = tables.vaccine(entry.vaccine) else fail Referral.unknown_vaccine(entry.vaccine)
    day = entry.day else fail Referral.undated_dose(entry.vaccine)
    doses.push(Dose { vaccine, day })
  }

  doses
}

fn by_day(take doses: List<Dose>) -> List<Dose> {
  doses.sort_by(dose => dose.day)
  doses
}

// What `narrowed` has to leave of the birthdays, for claims to use.
spec fn born_by(birth: Birth, first_dose: DayNumber) -> Birth {
  if birth.earliest <= first_dose < birth.latest {
    Birth { ..birth, latest: first_dose }
  } else {
    birth
  }
}
