{
  "time_zone": "UTC", "max_age_days": 1825, "max_hold_days": 28,
  "series": {
    "A": {"doses": [{"min_age_days": 0}, {"min_age_days": 117, "min_interval_days": 28, "max_age_days": 222}],
      "min_days_after": {"B": 28, "C": 28}},
    "B": {"doses": [{"min_age_days": 110}, {"min_age_days": 138, "min_interval_days": 56}],
      "min_days_after": {"A": 28}},
    "C": {"doses": [{"min_age_days": 124}, {"min_age_days": 159, "min_interval_days": 84, "max_age_days": 208}],
      "min_days_after": {"A": 28}}
  },
  "vaccines": [
    {"name": "A", "components": ["A"]}, {"name": "B", "components": ["B"]}, {"name": "C", "components": ["C"]}
  ],
  "villages": {"ISLAND": {"dates": ["2027-01-12", "2027-01-26", "2027-02-02", "2027-03-16", "2027-04-06"]}}
}
