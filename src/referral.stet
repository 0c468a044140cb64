// Why a child, or a group of series, is sent to a clinician and gets no calendar.
import time { Date, DayNumber }
import ./record { Objection }
import ./tables { Name }

pub type Referral =
  | older_than_tables
  | age_unclear
  | unknown_vaccine(Name)
  | undated_dose(Name)
  | dose_outside_rules(vaccine: Name, day: DayNumber, objection: Objection)
  | series_unclear(Name)
  | series_unfinished(Name)

const rough_age: Str = "can't be judged from a rough age; send the birth date if it's known"

pub fn Referral.explanation(self) -> Text {
  claim not result.has('\n')

  match self {
    :older_than_tables => "the child is older than the tables cover"
    :age_unclear => "the child {rough_age}"
    :unknown_vaccine(name) => "{name} isn't in the tables"
    :undated_dose(name) => "{name} has no date"
    :dose_outside_rules(name, day, objection) =>
      "{name} on {Date.from_day_number(day)} {fault(objection)}"
    :series_unclear(series) => "{series} {rough_age}"
    :series_unfinished(series) => "no way was found to finish {series}"
  }
}

fn fault(objection: Objection) -> Text {
  series = objection.series
  match objection.reason {
    :too_many => "was one dose too many of {series}"
    :too_soon => "was too soon after another dose of {series}"
    :too_close => "was too soon after a vaccine that's kept apart from {series}"
    :too_young => "was before the minimum age for {series}"
    :too_old => "was after the maximum age for {series}"
    :age_unclear => rough_age
  }
}
