{
  "as_of": "2026-06-27",
  "schedule": {
    "soil_rates": {"soft": 110, "hard": 160},
    "minimum_daily_wage": 250,
    "days_to_pay": 15,
    "compensation_percent_per_day": 0.05
  },
  "workers": [
    {"id": "W1", "name": "Asha"},
    {"id": "W2", "name": "Bhanu"},
    {"id": "W3", "name": "Chandra"},
    {"id": "W4", "name": "Devi"},
    {"id": "W5", "name": "Eshwar"},
    {"id": "W9", "name": "Gopal"}
  ],
  "crews": [
    {"id": "north", "first_day": "2026-03-02", "last_day": "2026-03-04"},
    {"id": "south", "first_day": "2026-03-02", "last_day": "2026-03-04"}
  ],
  "pits": [
    {"id": "P1", "crew": "north", "length": 10, "width": 4, "depth": 0.75, "soil": "soft"},
    {"id": "P2", "crew": "south", "length": 6, "width": 3, "depth": 1, "soil": "soft"}
  ],
  "attendance": [
    {"crew": "north", "worker": "W1", "date": "2026-03-02"},
    {"crew": "north", "worker": "W1", "date": "2026-03-03"},
    {"crew": "north", "worker": "W1", "date": "2026-03-04"},
    {"crew": "north", "worker": "W2", "date": "2026-03-02"},
    {"crew": "north", "worker": "W2", "date": "2026-03-03"},
    {"crew": "north", "worker": "W2", "date": "2026-03-04"},
    {"crew": "north", "worker": "W3", "date": "2026-03-02"},
    {"crew": "north", "worker": "W3", "date": "2026-03-03"},
    {"crew": "north", "worker": "W9", "date": "2026-03-02"},
    {"crew": "north", "worker": "W9", "date": "2026-03-03"},
    {"crew": "north", "worker": "W9", "date": "2026-03-04"},
    {"crew": "south", "worker": "W3", "date": "2026-03-04"},
    {"crew": "south", "worker": "W4", "date": "2026-03-02"},
    {"crew": "south", "worker": "W4", "date": "2026-03-03"},
    {"crew": "south", "worker": "W4", "date": "2026-03-04"},
    {"crew": "south", "worker": "W5", "date": "2026-03-02"},
    {"crew": "south", "worker": "W5", "date": "2026-03-03"}
  ],
  "payments": [
    {"crew": "north", "worker": "W1", "date": "2026-03-16", "wages": 900},
    {"crew": "north", "worker": "W2", "date": "2026-03-16", "wages": 900},
    {"crew": "north", "worker": "W3", "date": "2026-03-16", "wages": 600},
    {"crew": "north", "worker": "W9", "date": "2026-03-16", "wages": 900},
    {"crew": "south", "worker": "W3", "date": "2026-03-16", "wages": 330},
    {"crew": "south", "worker": "W4", "date": "2026-03-16", "wages": 990},
    {"crew": "south", "worker": "W5", "date": "2026-03-16", "wages": 660}
  ],
  "findings": [
    {"type": "soil", "pit": "P1", "soil": "hard"},
    {"type": "measurement", "pit": "P2", "depth": 0.8},
    {"type": "false_name", "worker": "W9"},
    {"type": "attendance", "crew": "south", "worker": "W5", "date": "2026-03-04", "presence": "half"}
  ]
}
