{
  "time_zone": "UTC", "max_age_days": 50000, "max_hold_days": 27,
  "series": {
    "A": {"doses": [
      {"min_age_days": 8, "min_interval_days": 8, "max_age_days": 56}],
      "extra": {"min_age_days": 24, "min_interval_days": 10},
      "min_days_after": {"D": 8}},
    "B": {"doses": [
      {"min_age_days": 17, "min_interval_days": 8, "max_age_days": 65},
      {"min_age_days": 22, "min_interval_days": 7}]},
    "C": {"doses": [
      {"min_age_days": 24, "min_interval_days": 3}],
      "extra": {"min_age_days": 30, "min_interval_days": 11},
      "min_days_after": {"D": 14}},
    "D": {"doses": [
      {"min_age_days": 17, "min_interval_days": 9}],
      "min_days_after": {"C": 6, "A": 7}}
  },
  "vaccines": [
    {"name": "AB", "components": ["A", "B"]},
    {"name": "A", "components": ["A"]},
    {"name": "B", "components": ["B"], "card_only": true},
    {"name": "C", "components": ["C"]},
    {"name": "D", "components": ["D"]},
    {"name": "BC", "components": ["B", "C"]},
    {"name": "ABD", "components": ["A", "B", "D"], "card_only": true}
  ],
  "villages": {"V": {
    "dates": ["2027-01-06", "2027-01-15", "2027-01-16", "2027-01-23", "2027-01-27", "2027-02-01"]
  }}
}
