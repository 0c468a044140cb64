{
  "time_zone": "UTC", "max_age_days": 50000, "max_hold_days": 1,
  "series": {
    "A": {"doses": [
      {"min_age_days": 20, "min_interval_days": 12},
      {"min_age_days": 25, "min_interval_days": 1, "max_age_days": 42},
      {"min_age_days": 17, "min_interval_days": 3, "max_age_days": 45}],
      "extra": {"min_age_days": 39, "min_interval_days": 10},
      "min_days_after": {"D": 11}},
    "B": {"doses": [
      {"min_age_days": 10, "min_interval_days": 9},
      {"min_age_days": 12, "min_interval_days": 10},
      {"min_age_days": 18, "min_interval_days": 3}],
      "extra": {"min_age_days": 44, "min_interval_days": 1}},
    "C": {"doses": [
      {"min_age_days": 5, "min_interval_days": 8},
      {"min_age_days": 17, "min_interval_days": 3, "max_age_days": 38}],
      "extra": {"min_age_days": 48, "min_interval_days": 4, "max_age_days": 73},
      "min_days_after": {"D": 14}},
    "D": {"doses": [
      {"min_age_days": 17, "min_interval_days": 12},
      {"min_age_days": 14, "min_interval_days": 11}],
      "extra": {"min_age_days": 30, "min_interval_days": 11, "max_age_days": 57},
      "min_days_after": {"C": 22, "A": 0}}
  },
  "vaccines": [
    {"name": "AB", "components": ["A", "B"]},
    {"name": "A", "components": ["A"], "card_only": true},
    {"name": "B", "components": ["B"]},
    {"name": "C", "components": ["C"]},
    {"name": "D", "components": ["D"]},
    {"name": "BC", "components": ["B", "C"]},
    {"name": "ABD", "components": ["A", "B", "D"]}
  ],
  "villages": {"V": {
    "dates": ["2027-01-07", "2027-01-09", "2027-01-12", "2027-01-14", "2027-01-22", "2027-01-24",
      "2027-01-25", "2027-02-03", "2027-02-04", "2027-02-17", "2027-02-22", "2027-03-03",
      "2027-03-05", "2027-03-07", "2027-03-10", "2027-03-20", "2027-03-26", "2027-03-29",
      "2027-04-01", "2027-04-02", "2027-04-08", "2027-04-09", "2027-04-10", "2027-04-16",
      "2027-04-18", "2027-05-04", "2027-05-13", "2027-05-15", "2027-06-01", "2027-06-08",
      "2027-06-12", "2027-06-18", "2027-06-19", "2027-06-21", "2027-06-22", "2027-07-06",
      "2027-07-23", "2027-07-29", "2027-08-06", "2027-08-21", "2027-08-22", "2027-08-26",
      "2027-08-28", "2027-09-14"],
    "closed": ["2027-01-06", "2027-01-16", "2027-02-10", "2027-02-15", "2027-03-07", "2027-03-13",
      "2027-03-17", "2027-04-05", "2027-04-07", "2027-04-14", "2027-04-16", "2027-04-17"]
  }}
}
