import ./clinic { Timetable }
import ./helpers { example_with }

test "if the steps run out before a birthday that would help is tried, the reason stays" {
  // YF has to wait for MR until it's too late. The earliest birthday is too old for YF anyway, and
  // so would get a calendar, but the latest is tried first.
  tables = example_with(`270 }], "min_days_after"`, `270, "max_age_days": 310 }], "min_days_after"`)
  village = Village(Timetable { weekdays: [:mon, :tue, :wed, :thu, :fri, :sat, :sun] })
  birth = Birth { earliest: -10, latest: 0 }
  entries = [Entry { vaccine: "MR", day: 300 }]
  no_way = Referral.series_unfinished("YF")
  expect reason_to_give(no_way, tables, birth, entries, village, 301) == :series_unclear("YF")
  expect reason_to_give(no_way, tables, birth, entries, village, 301, groups: 20_000_000) == no_way
}
