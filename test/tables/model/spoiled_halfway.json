{
  "time_zone": "UTC", "max_age_days": 50000, "max_hold_days": 12,
  "series": {
    "A": {"doses": [
      {"min_age_days": 10, "min_interval_days": 8},
      {"min_age_days": 8, "min_interval_days": 8},
      {"min_age_days": 28, "min_interval_days": 7}],
      "extra": {"min_age_days": 41, "min_interval_days": 3}},
    "B": {"doses": [
      {"min_age_days": 4, "min_interval_days": 6},
      {"min_age_days": 11, "min_interval_days": 12, "max_age_days": 64},
      {"min_age_days": 27, "min_interval_days": 12}]},
    "C": {"doses": [
      {"min_age_days": 22, "min_interval_days": 11}]},
    "D": {"doses": [
      {"min_age_days": 12, "min_interval_days": 10}],
      "extra": {"min_age_days": 45, "min_interval_days": 11}}
  },
  "vaccines": [
    {"name": "AB", "components": ["A", "B"]},
    {"name": "A", "components": ["A"]},
    {"name": "B", "components": ["B"], "card_only": true},
    {"name": "C", "components": ["C"]},
    {"name": "D", "components": ["D"]},
    {"name": "BC", "components": ["B", "C"]},
    {"name": "ABD", "components": ["A", "B", "D"]}
  ],
  "villages": {"V": {
    "dates": [],
    "weekdays": ["mon", "thu"]
  }}
}
