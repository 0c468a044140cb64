{
  "time_zone": "UTC", "max_age_days": 50000, "max_hold_days": 11,
  "series": {
    "A": {"doses": [
      {"min_age_days": 7, "min_interval_days": 4},
      {"min_age_days": 31, "min_interval_days": 4},
      {"min_age_days": 35, "min_interval_days": 9, "max_age_days": 54}],
      "extra": {"min_age_days": 37, "min_interval_days": 6, "max_age_days": 55},
      "min_days_after": {"D": 18}},
    "B": {"doses": [
      {"min_age_days": 6, "min_interval_days": 12}]},
    "C": {"doses": [
      {"min_age_days": 9, "min_interval_days": 7}],
      "extra": {"min_age_days": 40, "min_interval_days": 10},
      "min_days_after": {"D": 8}},
    "D": {"doses": [
      {"min_age_days": 10, "min_interval_days": 4},
      {"min_age_days": 29, "min_interval_days": 1, "max_age_days": 56},
      {"min_age_days": 33, "min_interval_days": 8, "max_age_days": 50}],
      "min_days_after": {"C": 2, "A": 27}}
  },
  "vaccines": [
    {"name": "AB", "components": ["A", "B"]},
    {"name": "A", "components": ["A"], "card_only": true},
    {"name": "B", "components": ["B"]},
    {"name": "C", "components": ["C"]},
    {"name": "D", "components": ["D"]},
    {"name": "BC", "components": ["B", "C"]},
    {"name": "ABD", "components": ["A", "B", "D"]}
  ],
  "villages": {"V": {
    "dates": ["2027-01-07", "2027-01-09", "2027-01-10", "2027-01-11", "2027-01-13", "2027-01-15",
      "2027-01-17", "2027-01-21", "2027-01-22", "2027-01-25", "2027-01-27", "2027-01-30",
      "2027-02-01", "2027-02-03", "2027-02-04", "2027-02-08", "2027-02-09", "2027-02-11",
      "2027-02-12", "2027-02-13", "2027-02-17", "2027-02-18", "2027-02-23", "2027-02-24",
      "2027-02-26", "2027-02-28", "2027-03-02", "2027-03-05", "2027-03-06", "2027-03-07",
      "2027-03-10", "2027-03-12", "2027-03-13", "2027-03-14", "2027-03-15", "2027-03-17",
      "2027-03-18", "2027-03-20", "2027-03-21", "2027-03-23", "2027-03-24", "2027-03-26",
      "2027-03-29", "2027-03-30", "2027-04-01", "2027-04-03", "2027-04-05", "2027-04-06",
      "2027-04-08", "2027-04-09", "2027-04-16", "2027-04-18", "2027-04-20", "2027-04-22",
      "2027-04-24", "2027-04-26", "2027-04-27", "2027-04-28", "2027-04-29", "2027-04-30",
      "2027-05-01", "2027-05-02", "2027-05-03", "2027-05-04", "2027-05-05", "2027-05-12",
      "2027-05-14", "2027-05-15", "2027-05-20", "2027-05-21", "2027-05-23", "2027-05-26",
      "2027-05-27", "2027-05-30", "2027-06-04", "2027-06-06", "2027-06-07", "2027-06-08",
      "2027-06-09", "2027-06-10", "2027-06-12", "2027-06-14", "2027-06-15", "2027-06-17",
      "2027-06-20", "2027-06-24", "2027-06-25", "2027-06-27", "2027-06-29", "2027-07-01",
      "2027-07-02", "2027-07-03", "2027-07-05", "2027-07-06", "2027-07-08", "2027-07-11",
      "2027-07-12", "2027-07-15", "2027-07-16", "2027-07-17", "2027-07-18", "2027-07-19",
      "2027-07-20", "2027-07-21", "2027-07-22", "2027-07-23", "2027-07-24", "2027-07-30",
      "2027-07-31", "2027-08-01", "2027-08-02", "2027-08-05", "2027-08-08", "2027-08-10",
      "2027-08-12", "2027-08-13", "2027-08-18", "2027-08-21", "2027-08-22", "2027-08-28",
      "2027-08-30", "2027-09-02", "2027-09-04", "2027-09-05", "2027-09-06", "2027-09-10"]
  }}
}
