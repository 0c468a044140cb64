{
  "time_zone": "UTC", "max_age_days": 58, "max_hold_days": 8,
  "series": {
    "D": {"doses": [
      {"min_age_days": 4, "min_interval_days": 7},
      {"min_age_days": 27, "min_interval_days": 7, "max_age_days": 60}],
      "extra": {"min_age_days": 43, "min_interval_days": 3, "max_age_days": 58},
      "min_days_after": {"E": 2}},
    "A": {"doses": [
      {"min_age_days": 4, "min_interval_days": 10},
      {"min_age_days": 19, "min_interval_days": 4},
      {"min_age_days": 39, "min_interval_days": 12}],
      "min_days_after": {"B": 1}},
    "B": {"doses": [
      {"min_age_days": 19, "min_interval_days": 5}],
      "min_days_after": {"A": 0}},
    "E": {"doses": [
      {"min_age_days": 0, "min_interval_days": 5},
      {"min_age_days": 30, "min_interval_days": 11, "max_age_days": 65},
      {"min_age_days": 31, "min_interval_days": 8, "max_age_days": 69}],
      "min_days_after": {"D": 16}},
    "C": {"doses": [
      {"min_age_days": 12, "min_interval_days": 8}],
      "extra": {"min_age_days": 32, "min_interval_days": 4}},
    "F": {"doses": [
      {"min_age_days": 5, "min_interval_days": 10},
      {"min_age_days": 28, "min_interval_days": 9, "max_age_days": 56},
      {"min_age_days": 19, "min_interval_days": 6}]}
  },
  "vaccines": [
    {"name": "CE", "components": ["C", "E"], "card_only": true},
    {"name": "A", "components": ["A"]},
    {"name": "D", "components": ["D"]},
    {"name": "BC", "components": ["B", "C"], "card_only": true},
    {"name": "B", "components": ["B"]},
    {"name": "C", "components": ["C"]},
    {"name": "F", "components": ["F"]},
    {"name": "E", "components": ["E"]}
  ],
  "villages": {"V": {
    "dates": ["2027-02-01", "2027-02-04", "2027-02-05"],
    "weekdays": ["tue", "wed"],
    "closed": ["2027-01-08", "2027-01-21", "2027-01-22", "2027-01-26", "2027-02-06", "2027-02-11",
      "2027-02-13", "2027-02-14", "2027-02-16", "2027-02-26", "2027-02-28", "2027-04-08",
      "2027-04-10"]
  }}
}
