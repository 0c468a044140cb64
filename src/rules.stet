// What it means for doses to follow the tables, for claims to use. It's written apart from the
// code that decides, and none of it is built.
import time { DayNumber }
import ./age { Birth }
import ./record { Dose }
import ./tables { Name, Tables, Vaccine }

// A combined dose counts toward each of its components.
pub spec fn days_toward(doses: [Dose], series: Name) -> [DayNumber] {
  doses.filter(dose => dose.vaccine.components.has(series)).map(dose => dose.day)
}

// Whether the series may have a dose on that day, whichever of the birthdays is the child's.
pub spec fn suits(tables: Tables, birth: Birth, earlier: [Dose], series: Name, day: Int) -> Bool {
  rules = tables.series.get(series) else return false
  given = days_toward(earlier, series)
  rule = (if given.size < rules.doses.size { rules.doses.get(given.size) } else { rules.extra })
    else return false
  day - birth.latest >= rule.min_age_days
    and (if rule.max_age_days is some(max_age) { day - birth.earliest <= max_age } else { true })
    and every before in given { before < day and day - before >= rule.min_interval_days }
    and every other, min_days in rules.min_days_after {
      every before in days_toward(earlier, other) { before == day or day - before >= min_days }
    }
}

pub spec fn may_follow(tables: Tables, birth: Birth, earlier: [Dose], dose: Dose) -> Bool {
  every series in dose.vaccine.components { suits(tables, birth, earlier, series, dose.day) }
}

pub spec fn follow_tables(tables: Tables, birth: Birth, doses: [Dose]) -> Bool {
  every at in 0..doses.size { may_follow(tables, birth, doses[..at], doses[at]) }
}

pub spec fn lacks(tables: Tables, doses: [Dose], series: Name) -> Bool {
  tables.series.get(series) is some(rules) and days_toward(doses, series).size < rules.doses.size
}

// Whether the program offers this vaccine, and the child lacks something that's in it.
pub spec fn is_wanted(tables: Tables, earlier: [Dose], vaccine: Vaccine) -> Bool {
  tables.vaccines.has(vaccine)
    and not vaccine.card_only
    and any series in vaccine.components { lacks(tables, earlier, series) }
}

// Whether each dose from `start` on is wanted, after the ones before it.
pub spec fn are_wanted(tables: Tables, doses: [Dose], start: Int) -> Bool {
  every at in 0..doses.size {
    at < start or is_wanted(tables, doses[..at], doses[at].vaccine)
  }
}
