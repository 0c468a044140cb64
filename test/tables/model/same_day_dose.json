{
  "time_zone": "UTC", "max_age_days": 50000, "max_hold_days": 1, "grace_days": 6,
  "series": {
    "A": {"doses": [
      {"min_age_days": 22, "min_interval_days": 6},
      {"min_age_days": 16, "min_interval_days": 9}],
      "min_days_after": {"D": 2}},
    "B": {"doses": [
      {"min_age_days": 2, "min_interval_days": 12},
      {"min_age_days": 13, "min_interval_days": 11}]},
    "C": {"doses": [
      {"min_age_days": 11, "min_interval_days": 6},
      {"min_age_days": 28, "min_interval_days": 11, "max_age_days": 57}],
      "min_days_after": {"D": 1}},
    "D": {"doses": [
      {"min_age_days": 3, "min_interval_days": 7},
      {"min_age_days": 10, "min_interval_days": 1, "max_age_days": 32}],
      "min_days_after": {"C": 7, "A": 1}}
  },
  "vaccines": [
    {"name": "AB", "components": ["A", "B"]},
    {"name": "A", "components": ["A"]},
    {"name": "B", "components": ["B"], "card_only": true},
    {"name": "C", "components": ["C"]},
    {"name": "D", "components": ["D"]},
    {"name": "BC", "components": ["B", "C"]},
    {"name": "ABD", "components": ["A", "B", "D"]}
  ],
  "villages": {"V": {
    "dates": [],
    "closed": ["2027-01-09", "2027-01-21", "2027-01-28", "2027-02-11", "2027-02-20", "2027-02-27",
      "2027-03-07", "2027-03-12", "2027-03-21", "2027-03-27", "2027-04-07", "2027-04-12",
      "2027-04-15"]
  }}
}
