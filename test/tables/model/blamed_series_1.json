{
  "time_zone": "UTC", "max_age_days": 50000, "max_hold_days": 12,
  "series": {
    "A": {"doses": [
      {"min_age_days": 5, "min_interval_days": 7},
      {"min_age_days": 8, "min_interval_days": 1},
      {"min_age_days": 40, "min_interval_days": 3, "max_age_days": 71}],
      "extra": {"min_age_days": 48, "min_interval_days": 2},
      "min_days_after": {"D": 27}},
    "B": {"doses": [
      {"min_age_days": 5, "min_interval_days": 3},
      {"min_age_days": 25, "min_interval_days": 1, "max_age_days": 62}]},
    "C": {"doses": [
      {"min_age_days": 17, "min_interval_days": 5},
      {"min_age_days": 18, "min_interval_days": 6, "max_age_days": 37},
      {"min_age_days": 24, "min_interval_days": 6, "max_age_days": 47}],
      "min_days_after": {"D": 26}},
    "D": {"doses": [
      {"min_age_days": 17, "min_interval_days": 3},
      {"min_age_days": 26, "min_interval_days": 11}],
      "extra": {"min_age_days": 46, "min_interval_days": 4},
      "min_days_after": {"C": 18, "A": 3}}
  },
  "vaccines": [
    {"name": "AB", "components": ["A", "B"]},
    {"name": "A", "components": ["A"]},
    {"name": "B", "components": ["B"], "card_only": true},
    {"name": "C", "components": ["C"]},
    {"name": "D", "components": ["D"]},
    {"name": "BC", "components": ["B", "C"]},
    {"name": "ABD", "components": ["A", "B", "D"], "card_only": true}
  ],
  "villages": {"V": {
    "dates": ["2027-01-07", "2027-01-12", "2027-01-13"]
  }}
}
