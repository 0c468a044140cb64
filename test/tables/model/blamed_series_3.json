{
  "time_zone": "UTC", "max_age_days": 50000, "max_hold_days": 1,
  "series": {
    "A": {"doses": [
      {"min_age_days": 23, "min_interval_days": 8},
      {"min_age_days": 26, "min_interval_days": 8, "max_age_days": 60}],
      "min_days_after": {"D": 20}},
    "B": {"doses": [
      {"min_age_days": 0, "min_interval_days": 10},
      {"min_age_days": 11, "min_interval_days": 7},
      {"min_age_days": 40, "min_interval_days": 7}]},
    "C": {"doses": [
      {"min_age_days": 0, "min_interval_days": 4},
      {"min_age_days": 20, "min_interval_days": 10, "max_age_days": 56},
      {"min_age_days": 32, "min_interval_days": 2}],
      "min_days_after": {"D": 17}},
    "D": {"doses": [
      {"min_age_days": 24, "min_interval_days": 10},
      {"min_age_days": 29, "min_interval_days": 1, "max_age_days": 66},
      {"min_age_days": 36, "min_interval_days": 4, "max_age_days": 65}],
      "extra": {"min_age_days": 27, "min_interval_days": 4},
      "min_days_after": {"C": 17, "A": 0}}
  },
  "vaccines": [
    {"name": "AB", "components": ["A", "B"]},
    {"name": "A", "components": ["A"]},
    {"name": "B", "components": ["B"]},
    {"name": "C", "components": ["C"]},
    {"name": "D", "components": ["D"]},
    {"name": "BC", "components": ["B", "C"]},
    {"name": "ABD", "components": ["A", "B", "D"]}
  ],
  "villages": {"V": {
    "dates": [],
    "weekdays": ["sat", "sun", "tue", "wed", "thu"],
    "weeks": [1],
    "closed": ["2027-01-14", "2027-01-20", "2027-02-18", "2027-02-20", "2027-02-21", "2027-02-23",
      "2027-03-02", "2027-03-03", "2027-03-04", "2027-03-10", "2027-03-18", "2027-03-23",
      "2027-03-28", "2027-04-03"]
  }}
}
