{
  "time_zone": "UTC", "max_age_days": 50000, "max_hold_days": 9,
  "series": {
    "A": {"doses": [
      {"min_age_days": 20, "min_interval_days": 8},
      {"min_age_days": 27, "min_interval_days": 1}],
      "extra": {"min_age_days": 35, "min_interval_days": 2, "max_age_days": 53},
      "min_days_after": {"D": 16}},
    "B": {"doses": [
      {"min_age_days": 3, "min_interval_days": 11},
      {"min_age_days": 11, "min_interval_days": 5}],
      "extra": {"min_age_days": 25, "min_interval_days": 4, "max_age_days": 48}},
    "C": {"doses": [
      {"min_age_days": 6, "min_interval_days": 12},
      {"min_age_days": 11, "min_interval_days": 7},
      {"min_age_days": 23, "min_interval_days": 9, "max_age_days": 52}],
      "extra": {"min_age_days": 32, "min_interval_days": 1},
      "min_days_after": {"D": 24}},
    "D": {"doses": [
      {"min_age_days": 4, "min_interval_days": 12},
      {"min_age_days": 25, "min_interval_days": 9, "max_age_days": 55}],
      "min_days_after": {"C": 25, "A": 24}}
  },
  "vaccines": [
    {"name": "AB", "components": ["A", "B"]},
    {"name": "A", "components": ["A"]},
    {"name": "B", "components": ["B"], "card_only": true},
    {"name": "C", "components": ["C"]},
    {"name": "D", "components": ["D"]},
    {"name": "BC", "components": ["B", "C"]},
    {"name": "ABD", "components": ["A", "B", "D"]}
  ],
  "villages": {"V": {
    "dates": ["2027-01-06", "2027-01-15", "2027-01-16", "2027-01-21", "2027-01-26", "2027-01-28",
      "2027-02-06", "2027-02-18", "2027-02-27", "2027-03-05", "2027-03-12", "2027-03-26",
      "2027-04-02", "2027-04-07", "2027-04-09", "2027-04-11", "2027-04-21", "2027-04-26",
      "2027-04-27", "2027-05-02", "2027-05-06", "2027-05-20", "2027-05-21", "2027-05-31",
      "2027-06-03", "2027-06-06", "2027-06-10", "2027-06-16", "2027-06-18", "2027-06-21",
      "2027-06-22", "2027-06-25", "2027-06-28", "2027-06-29", "2027-07-05", "2027-07-22",
      "2027-07-24", "2027-07-29", "2027-08-05", "2027-08-06", "2027-08-10", "2027-08-14",
      "2027-08-29"],
    "closed": ["2027-01-30", "2027-02-05", "2027-02-22", "2027-02-27", "2027-03-07", "2027-03-16",
      "2027-03-22", "2027-03-25", "2027-03-26", "2027-04-02", "2027-04-11", "2027-04-13"]
  }}
}
