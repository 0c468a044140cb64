{
  "time_zone": "UTC", "max_age_days": 50000, "max_hold_days": 2,
  "series": {
    "A": {"doses": [
      {"min_age_days": 6, "min_interval_days": 11},
      {"min_age_days": 10, "min_interval_days": 1, "max_age_days": 46},
      {"min_age_days": 40, "min_interval_days": 11, "max_age_days": 62}],
      "min_days_after": {"D": 26}},
    "B": {"doses": [
      {"min_age_days": 2, "min_interval_days": 10}],
      "extra": {"min_age_days": 42, "min_interval_days": 4, "max_age_days": 61}},
    "C": {"doses": [
      {"min_age_days": 10, "min_interval_days": 9}],
      "min_days_after": {"D": 6}},
    "D": {"doses": [
      {"min_age_days": 23, "min_interval_days": 12},
      {"min_age_days": 14, "min_interval_days": 9}],
      "min_days_after": {"C": 29, "A": 13}}
  },
  "vaccines": [
    {"name": "AB", "components": ["A", "B"]},
    {"name": "A", "components": ["A"], "card_only": true},
    {"name": "B", "components": ["B"]},
    {"name": "C", "components": ["C"]},
    {"name": "D", "components": ["D"]},
    {"name": "BC", "components": ["B", "C"]},
    {"name": "ABD", "components": ["A", "B", "D"]}
  ],
  "villages": {"V": {
    "dates": ["2027-01-25", "2027-01-27", "2027-01-28", "2027-01-30", "2027-02-07", "2027-02-08",
      "2027-02-22", "2027-02-25", "2027-02-28", "2027-03-16", "2027-04-20", "2027-04-27",
      "2027-05-22", "2027-06-13", "2027-07-05", "2027-07-10", "2027-07-31", "2027-08-06",
      "2027-08-08", "2027-08-09", "2027-09-07", "2027-09-08", "2027-09-13", "2027-09-14"]
  }}
}
