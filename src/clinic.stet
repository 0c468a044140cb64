// The days on which a village has a clinic.
import json { Json }
import time { Date, DayNumber }

pub type Weekday = mon | tue | wed | thu | fri | sat | sun

// Week 2 is the 8th to the 14th, so it has a month's second Tuesday.
pub type WeekOfMonth = Int where 1 <= it <= 5

pub data Village is Json {
  weekdays: List<Weekday> = [],
  weeks: List<WeekOfMonth> = [1, 2, 3, 4, 5],  // the weeks in which `weekdays` applies
  dates: List<Date> = [],                      // clinic days apart from the regular ones
  closed: List<Date> = [],                     // days with no clinic, whatever the rest says
}

// What a clinic day is, for claims to use. It's written apart from the code that decides.
pub spec fn Village.is_clinic_day(self, day: Int) -> Bool {
  day_of_month = time.date_of_epoch_day(day).day
  is_regular = @weekdays.has(weekday_on(day))
    and any week in @weeks { 7 * week - 6 <= day_of_month <= 7 * week }
  is_listed = any date in @dates { time.epoch_day(date) == day }
  is_closed = any date in @closed { time.epoch_day(date) == day }
  (is_regular or is_listed) and not is_closed
}

// Once the known clinic days have run out, any day could be one.
pub spec fn Village.could_have_clinic_on(self, day: Int) -> Bool {
  @is_clinic_day(day) or every later: DayNumber { later < day or not @is_clinic_day(later) }
}

// Day 0 was Thursday 1 January 1970.
spec fn weekday_on(day: Int) -> Weekday {
  match day.floor_mod(7) {
    0 => :thu
    1 => :fri
    2 => :sat
    3 => :sun
    4 => :mon
    5 => :tue
    else => :wed
  }
}

pub fn Village.has_clinic_on(self, day: DayNumber) -> Bool {
  claim result == @is_clinic_day(day)

  date = Date.from_day_number(day)
  is_regular =
    @weekdays.any(weekday => Int(weekday) + 1 == date.weekday()) and @weeks.has((date.day + 6) / 7)
  (is_regular or @dates.has(date)) and not @closed.has(date)
}

// Returns the first clinic day on or after `start`, or none if the clinic days have run out.
pub fn Village.next_clinic_day(self, start: DayNumber) -> DayNumber? {
  claim if result is some(day) { day >= start and @is_clinic_day(day) }

  // No clinic day is passed over.
  claim every other: DayNumber {
    if other >= start and @is_clinic_day(other) { result is some(day) and day <= other }
  }

  if @weekdays.is_empty() or @weeks.is_empty() {
    days = @dates.map(date => date.day_number())
    return days.filter(day => day >= start and @has_clinic_on(day)).min()
  }

  var day = start
  while not @has_clinic_on(day) { day = try DayNumber.of(day + 1) }

  day
}

// The same, but once the known clinic days have run out, it supposes that any day could be one.
pub fn Village.next_chance(self, start: DayNumber) -> DayNumber {
  @next_clinic_day(start) else start
}
