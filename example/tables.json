{
  "time_zone": "Africa/Nairobi",
  "villages": {
    "TOWN": { "weekdays": ["mon", "tue", "wed", "thu", "fri"] },
    "KALO": { "weekdays": ["fri"], "closed": ["2027-03-26"] },
    "RIDGE": { "weekdays": ["tue"], "weeks": [2] },
    "ISLAND": { "dates": ["2027-01-20", "2027-03-03"] }
  }
}
