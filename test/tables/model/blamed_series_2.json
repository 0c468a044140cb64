{
  "time_zone": "UTC", "max_age_days": 50000, "max_hold_days": 6,
  "series": {
    "A": {"doses": [
      {"min_age_days": 0, "min_interval_days": 1},
      {"min_age_days": 14, "min_interval_days": 12, "max_age_days": 45}],
      "min_days_after": {"D": 15}},
    "B": {"doses": [
      {"min_age_days": 11, "min_interval_days": 5},
      {"min_age_days": 8, "min_interval_days": 11},
      {"min_age_days": 30, "min_interval_days": 12, "max_age_days": 64}],
      "extra": {"min_age_days": 32, "min_interval_days": 4, "max_age_days": 71}},
    "C": {"doses": [
      {"min_age_days": 11, "min_interval_days": 1},
      {"min_age_days": 10, "min_interval_days": 7, "max_age_days": 35},
      {"min_age_days": 24, "min_interval_days": 9, "max_age_days": 43}],
      "extra": {"min_age_days": 27, "min_interval_days": 12},
      "min_days_after": {"D": 25}},
    "D": {"doses": [
      {"min_age_days": 16, "min_interval_days": 6}],
      "min_days_after": {"C": 23, "A": 4}}
  },
  "vaccines": [
    {"name": "AB", "components": ["A", "B"]},
    {"name": "A", "components": ["A"], "card_only": true},
    {"name": "B", "components": ["B"]},
    {"name": "C", "components": ["C"]},
    {"name": "D", "components": ["D"]},
    {"name": "BC", "components": ["B", "C"], "card_only": true},
    {"name": "ABD", "components": ["A", "B", "D"]}
  ],
  "villages": {"V": {
    "dates": ["2027-01-06", "2027-01-09", "2027-01-10", "2027-01-13", "2027-01-17", "2027-01-21",
      "2027-01-22"],
    "closed": ["2027-01-06", "2027-01-11", "2027-01-13", "2027-01-20", "2027-01-27", "2027-02-02",
      "2027-02-03", "2027-02-05", "2027-02-06", "2027-02-09", "2027-02-14", "2027-02-22",
      "2027-02-23", "2027-02-24", "2027-02-25", "2027-02-27", "2027-03-01", "2027-03-02",
      "2027-03-05", "2027-03-07", "2027-03-08", "2027-03-09", "2027-03-17", "2027-03-27",
      "2027-04-01", "2027-04-02", "2027-04-07", "2027-04-11", "2027-04-13", "2027-04-17"]
  }}
}
