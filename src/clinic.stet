// The days on which a village has a clinic.
import json { Json }
import time { Date, DayNumber }

pub type Weekday = mon | tue | wed | thu | fri | sat | sun

// Week 2 is the 8th to the 14th, so it has a month's second Tuesday.
pub type WeekOfMonth = Int where 1 <= it <= 5

// A village's clinic days, as the tables give them.
pub data Timetable {
  weekdays: List<Weekday> = [],
  weeks: List<WeekOfMonth>? = none,  // the weeks in which `weekdays` applies, if not all
  dates: List<Date> = [],            // clinic days apart from the regular ones
  closed: List<Date> = [],           // days with no clinic, whatever the rest says
}
  where weeks is not some(listed) or not listed.is_empty() and not weekdays.is_empty(),
    "has weeks, so it needs at least one week and one of the weekdays"

pub Timetable is Json { null_is_none = false }

// A search asks for the next clinic day at nearly every step, and a timetable may list years of
// dates. So those are arranged once, as the tables are read.
pub type Village {
  timetable: Timetable,
  closed: Set<DayNumber>,
  listed: List<DayNumber>,  // the dates that aren't closed
}
  claim every day: DayNumber { @closed.has(day) == has_day(@timetable.closed, day) }
  claim every day: DayNumber {
    @listed.has(day) == (has_day(@timetable.dates, day) and not has_day(@timetable.closed, day))
  }

  claim every later in 0..@listed.size {
    every at in 0..later { @listed[at] <= @listed[later] }
  }

pub fn Village.new(take timetable: Timetable) -> Village {
  claim identical(result.timetable, old timetable)

  closed = Set.of(timetable.closed.map(date => date.day_number()))
  listed = timetable.dates.map(date => date.day_number()).filter(day => not closed.has(day))
  Village { timetable, closed, listed: listed.sorted() }
}

pub Village is StandIn {
  fn stand_in(self) -> Timetable { @timetable }

  fn from_stand_in(take timetable: Timetable) -> Village? { Village(timetable) }
}

// What a clinic day is, for claims to use. It's written apart from the code that decides.
pub spec fn Village.is_clinic_day(self, day: Int) -> Bool {
  day_of_month = time.date_of_epoch_day(day).day
  is_regular = @timetable.weekdays.has(weekday_on(day))
    and any week in (@timetable.weeks else [1, 2, 3, 4, 5]) {
      7 * week - 6 <= day_of_month <= 7 * week
    }

  (is_regular or has_day(@timetable.dates, day)) and not has_day(@timetable.closed, day)
}

spec fn has_day(dates: [Date], day: Int) -> Bool {
  any date in dates { time.epoch_day(date) == day }
}

// Once the known clinic days have run out, any day could be one.
pub spec fn Village.could_have_clinic_on(self, day: Int) -> Bool {
  @is_clinic_day(day) or every later: DayNumber { later < day or not @is_clinic_day(later) }
}

// Day 0 was Thursday 1 January 1970.
spec fn weekday_on(day: Int) -> Weekday {
  match day.floor_mod(7) {
    0 => :thu
    1 => :fri
    2 => :sat
    3 => :sun
    4 => :mon
    5 => :tue
    else => :wed
  }
}

pub fn Village.has_clinic_on(self, day: DayNumber) -> Bool {
  claim result == @is_clinic_day(day)

  date = Date.from_day_number(day)
  is_regular = @timetable.weekdays.any(weekday => Int(weekday) + 1 == date.weekday())
    and (@timetable.weeks?.has((date.day + 6) / 7) else true)
  is_regular and not @closed.has(day) or @next_listed_day(day) == day
}

fn Village.next_listed_day(self, start: DayNumber) -> DayNumber? {
  claim if result is some(day) { day >= start and @listed.has(day) }
  claim every other in @listed { other < start or result is some(day) and day <= other }

  @listed.get(@listed.partition_point(day => day < start))
}

// Returns the first clinic day on or after `start`, or none if the clinic days have run out.
pub fn Village.next_clinic_day(self, start: DayNumber) -> DayNumber? {
  claim if result is some(day) { day >= start and @is_clinic_day(day) }

  // No clinic day is passed over.
  claim every other: DayNumber {
    if other >= start and @is_clinic_day(other) { result is some(day) and day <= other }
  }

  if @timetable.weekdays.is_empty() { return @next_listed_day(start) }

  var day = start
  while not @has_clinic_on(day) { day = try DayNumber.of(day + 1) }

  day
}

// The same, but once the known clinic days have run out, it supposes that any day could be one.
pub fn Village.next_chance(self, start: DayNumber) -> DayNumber {
  @next_clinic_day(start) else start
}
