{
  "time_zone": "UTC", "max_age_days": 2555, "max_hold_days": 0,
  "series": {
    "DTP": {"doses": [
      {"min_age_days": 42}, {"min_age_days": 70, "min_interval_days": 28},
      {"min_age_days": 98, "min_interval_days": 28}, {"min_age_days": 365, "min_interval_days": 180},
      {"min_age_days": 1460, "min_interval_days": 180}]},
    "HEPB": {"doses": [
      {"min_age_days": 42}, {"min_age_days": 70, "min_interval_days": 28},
      {"min_age_days": 98, "min_interval_days": 28}],
      "extra": {"min_age_days": 0, "min_interval_days": 28}},
    "HIB": {"doses": [
      {"min_age_days": 42, "max_age_days": 1825},
      {"min_age_days": 70, "min_interval_days": 28, "max_age_days": 1825},
      {"min_age_days": 98, "min_interval_days": 28, "max_age_days": 1825},
      {"min_age_days": 365, "min_interval_days": 56, "max_age_days": 1825}],
      "extra": {"min_age_days": 0, "min_interval_days": 28, "max_age_days": 1825}},
    "IPV": {"doses": [{"min_age_days": 98}]},
    "PCV": {"doses": [
      {"min_age_days": 42}, {"min_age_days": 70, "min_interval_days": 28},
      {"min_age_days": 98, "min_interval_days": 28}, {"min_age_days": 365, "min_interval_days": 56}],
      "min_days_after": {"MEN": 28}},
    "MEN": {"doses": [
      {"min_age_days": 60}, {"min_age_days": 120, "min_interval_days": 56},
      {"min_age_days": 365, "min_interval_days": 56}],
      "extra": {"min_age_days": 98, "min_interval_days": 28}, "min_days_after": {"PCV": 28}},
    "HEPA": {"doses": [{"min_age_days": 365}, {"min_age_days": 540, "min_interval_days": 180}],
      "extra": {"min_age_days": 0, "min_interval_days": 28}}
  },
  "vaccines": [
    {"name": "PENTA", "components": ["DTP", "HEPB", "HIB"]},
    {"name": "DTP-IPV", "components": ["DTP", "IPV"]},
    {"name": "HEPB", "components": ["HEPB"]}, {"name": "HIB", "components": ["HIB"]},
    {"name": "IPV", "components": ["IPV"]}, {"name": "PCV", "components": ["PCV"]},
    {"name": "MEN", "components": ["MEN"]}, {"name": "HIB-MEN", "components": ["HIB", "MEN"]},
    {"name": "TWINRIX", "components": ["HEPA", "HEPB"]}
  ],
  "villages": {"KALO": {"weekdays": ["fri"]}}
}
