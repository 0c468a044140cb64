{
  "title": "An example for trying the server. It isn't medical guidance.",
  "time_zone": "Africa/Nairobi",
  "max_age_days": 1825,
  "max_hold_days": 14,
  "series": {
    "BCG": { "doses": [{ "min_age_days": 0 }] },
    "POLIO-BIRTH": { "doses": [{ "min_age_days": 0, "max_age_days": 14 }] },
    "POLIO": {
      "doses": [
        { "min_age_days": 42 },
        { "min_age_days": 70, "min_interval_days": 28 },
        { "min_age_days": 98, "min_interval_days": 28 }
      ],
      "extra": { "min_age_days": 98, "min_interval_days": 28 }
    },
    "DTP": {
      "doses": [
        { "min_age_days": 42 },
        { "min_age_days": 70, "min_interval_days": 28 },
        { "min_age_days": 98, "min_interval_days": 28 }
      ]
    },
    "HEPB": {
      "doses": [
        { "min_age_days": 0 },
        { "min_age_days": 42, "min_interval_days": 28 },
        { "min_age_days": 70, "min_interval_days": 28 }
      ],
      "extra": { "min_age_days": 98, "min_interval_days": 28 }
    },
    "HIB": {
      "doses": [
        { "min_age_days": 42 },
        { "min_age_days": 70, "min_interval_days": 28 },
        { "min_age_days": 98, "min_interval_days": 28 }
      ]
    },
    "ROTA": {
      "doses": [
        { "min_age_days": 42, "max_age_days": 730 },
        { "min_age_days": 70, "min_interval_days": 28, "max_age_days": 730 }
      ]
    },
    "MEASLES": {
      "doses": [{ "min_age_days": 270 }, { "min_age_days": 450, "min_interval_days": 28 }],
      "extra": { "min_age_days": 450, "min_interval_days": 28 },
      "min_days_after": { "YF": 28 }
    },
    "RUBELLA": {
      "doses": [{ "min_age_days": 270 }],
      "extra": { "min_age_days": 270, "min_interval_days": 28 },
      "min_days_after": { "YF": 28 }
    },
    "YF": { "doses": [{ "min_age_days": 270 }], "min_days_after": { "MEASLES": 28, "RUBELLA": 28 } }
  },
  "vaccines": [
    { "name": "BCG", "components": ["BCG"] },
    { "name": "OPV0", "components": ["POLIO-BIRTH"] },
    { "name": "OPV", "components": ["POLIO"] },
    { "name": "PENTA", "components": ["DTP", "HEPB", "HIB"] },
    { "name": "DTP", "components": ["DTP"], "card_only": true },
    { "name": "HEPB", "components": ["HEPB"] },
    { "name": "HIB", "components": ["HIB"] },
    { "name": "ROTA", "components": ["ROTA"] },
    { "name": "MR", "components": ["MEASLES", "RUBELLA"] },
    { "name": "MEASLES", "components": ["MEASLES"], "card_only": true },
    { "name": "YF", "components": ["YF"] }
  ],
  "villages": {
    "TOWN": { "weekdays": ["mon", "tue", "wed", "thu", "fri"] },
    "KALO": { "weekdays": ["fri"], "closed": ["2027-03-26"] },
    "RIDGE": { "weekdays": ["tue"], "weeks": [2] },
    "ISLAND": { "dates": ["2027-01-20", "2027-03-03"] }
  }
}
