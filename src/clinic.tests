import ./helpers { date, day }

test "a weekly clinic is today, or on the next such weekday" {
  village = Village(Timetable { weekdays: [:fri, :sun] })
  expect village.next_clinic_day(day("2027-01-08")) == day("2027-01-08")
  expect village.next_clinic_day(day("2027-01-09")) == day("2027-01-10")
  expect village.next_clinic_day(day("2027-01-11")) == day("2027-01-15")
}

test "a monthly clinic counts the month's own weekdays" {
  second_tuesday = Village(Timetable { weekdays: [:tue], weeks: [2] })
  expect second_tuesday.next_clinic_day(day("2027-06-01")) == day("2027-06-08")
  expect second_tuesday.next_clinic_day(day("2027-09-01")) == day("2027-09-14")
  expect Village(Timetable { weekdays: [:fri], weeks: [5] }).next_clinic_day(day("2027-01-30"))
    == day("2027-04-30")
}

test "a date adds a clinic day, and a closure removes any kind" {
  village = Village(Timetable {
    weekdays: [:fri],
    dates: [date("2027-01-13"), date("2027-01-11")],
    closed: [date("2027-01-08"), date("2027-01-11")],
  })

  expect village.next_clinic_day(day("2027-01-08")) == day("2027-01-13")
}

test "listed dates may be in any order, and run out" {
  village = Village(Timetable {
    dates: [date("2027-03-03"), date("2027-01-20"), date("2027-01-10")],
    closed: [date("2027-01-10")],
  })

  expect village.next_clinic_day(day("2027-01-08")) == day("2027-01-20")
  expect village.next_clinic_day(day("2027-03-03")) == day("2027-03-03")
  expect village.next_clinic_day(day("2027-03-04")) is none
}

test "regular days end with the year 9999" {
  expect Village(Timetable { weekdays: [:mon] }).next_clinic_day(day("9999-12-28")) is none
}

test "the tables may list a date, or a closure, twice" {
  village = json.decode_strict<Village>(
    `{"dates": ["2027-01-20", "2027-01-10", "2027-01-20"], "closed": ["2027-01-10", "2027-01-10"]}`
  )
  expect village.next_clinic_day(day("2027-01-08")) == day("2027-01-20")
  expect village.next_clinic_day(day("2027-01-21")) is none
}
