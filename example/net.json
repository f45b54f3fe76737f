{
  "max_rate_khz_per_minute": 100,
  "working_percent_of_muf": 85,
  "channels": [
    {"khz": 1995, "from_hour": 18, "to_hour": 6},
    {"khz": 3815},
    {"khz": 5330.5},
    {"khz": 7195, "from_hour": 6, "to_hour": 18},
    {"khz": 10200}
  ]
}
