{
  "time_zone": "UTC", "max_age_days": 50000, "max_hold_days": 12,
  "series": {
    "A": {"doses": [
      {"min_age_days": 11, "min_interval_days": 1},
      {"min_age_days": 28, "min_interval_days": 11, "max_age_days": 51}],
      "extra": {"min_age_days": 41, "min_interval_days": 6},
      "min_days_after": {"D": 10}},
    "B": {"doses": [
      {"min_age_days": 9, "min_interval_days": 5}],
      "extra": {"min_age_days": 27, "min_interval_days": 8}},
    "C": {"doses": [
      {"min_age_days": 12, "min_interval_days": 4},
      {"min_age_days": 30, "min_interval_days": 11}],
      "extra": {"min_age_days": 43, "min_interval_days": 11, "max_age_days": 79},
      "min_days_after": {"D": 27}},
    "D": {"doses": [
      {"min_age_days": 6, "min_interval_days": 6}],
      "extra": {"min_age_days": 48, "min_interval_days": 2},
      "min_days_after": {"C": 10, "A": 24}}
  },
  "vaccines": [
    {"name": "AB", "components": ["A", "B"]},
    {"name": "A", "components": ["A"], "card_only": true},
    {"name": "B", "components": ["B"]},
    {"name": "C", "components": ["C"]},
    {"name": "D", "components": ["D"]},
    {"name": "BC", "components": ["B", "C"]},
    {"name": "ABD", "components": ["A", "B", "D"]}
  ],
  "villages": {"V": {
    "dates": ["2027-02-05"],
    "weekdays": ["wed"],
    "closed": ["2027-01-07", "2027-01-12", "2027-01-14", "2027-01-17", "2027-01-21", "2027-01-23",
      "2027-01-25", "2027-01-26", "2027-01-27", "2027-01-28", "2027-01-29", "2027-01-30",
      "2027-02-01", "2027-02-04", "2027-02-08", "2027-02-10", "2027-02-14", "2027-02-16",
      "2027-02-23", "2027-02-26", "2027-02-27", "2027-03-04", "2027-03-08", "2027-03-11",
      "2027-03-16", "2027-03-17", "2027-03-21", "2027-03-22", "2027-03-24", "2027-03-27",
      "2027-03-31", "2027-04-03", "2027-04-05", "2027-04-11", "2027-04-15"]
  }}
}
