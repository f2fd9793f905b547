{
  "now": "2027-03-01T09:00:00Z",
  "promised": [
    {"job": "Converter fault", "crew": "Alpha", "climb_at": "2027-03-01T07:15:00Z"},
    {"job": "Gearbox oil", "crew": "Alpha", "climb_at": "2027-03-01T10:45:00Z"},
    {"job": "Lightning test", "crew": "Alpha", "climb_at": "2027-03-02T07:15:00Z"},
    {"job": "Blade repair", "crew": "Bravo", "climb_at": "2027-03-01T08:35:00Z"},
    {"job": "Bolt check", "crew": "Bravo", "climb_at": "2027-03-01T11:35:00Z"}
  ],
  "forecast": {
    "max_step_minutes": 60,
    "readings": [
      {"at": "2027-03-01T06:00:00Z", "wind": 13.1},
      {"at": "2027-03-01T07:00:00Z", "wind": 11.0},
      {"at": "2027-03-01T08:00:00Z", "wind": 8.4},
      {"at": "2027-03-01T09:00:00Z", "wind": 7.2},
      {"at": "2027-03-01T10:00:00Z", "wind": 6.5},
      {"at": "2027-03-01T11:00:00Z", "wind": 8.5},
      {"at": "2027-03-01T12:00:00Z", "wind": 8.8},
      {"at": "2027-03-01T13:00:00Z", "wind": 9.6},
      {"at": "2027-03-01T14:00:00Z", "wind": 10.9},
      {"at": "2027-03-01T15:00:00Z", "wind": 13.4},
      {"at": "2027-03-01T16:00:00Z", "wind": 15.2},
      {"at": "2027-03-01T17:00:00Z", "wind": 16.0},
      {"at": "2027-03-02T07:00:00Z", "wind": 9.1},
      {"at": "2027-03-02T08:00:00Z", "wind": 8.7},
      {"at": "2027-03-02T09:00:00Z", "wind": 9.3},
      {"at": "2027-03-02T10:00:00Z", "wind": 9.0},
      {"at": "2027-03-02T11:00:00Z", "wind": null},
      {"at": "2027-03-02T12:00:00Z", "wind": 9.4},
      {"at": "2027-03-02T13:00:00Z", "wind": 9.8}
    ]
  },
  "site": {
    "places": ["Depot", "T1", "T2", "T3", "T4"],
    "travel_minutes": 15,
    "routes": [{"from": "Depot", "to": "T4", "minutes": 35}]
  },
  "crews": [
    {
      "name": "Alpha", "base": "Depot", "skills": ["electrical", "mechanical"],
      "shifts": [
        {"start": "2027-03-01T07:00:00Z", "end": "2027-03-01T17:00:00Z"},
        {"start": "2027-03-02T07:00:00Z", "end": "2027-03-02T17:00:00Z"}
      ]
    },
    {
      "name": "Bravo", "base": "Depot", "skills": ["mechanical", "rope"],
      "shifts": [
        {"start": "2027-03-01T07:00:00Z", "end": "2027-03-01T17:00:00Z"},
        {"start": "2027-03-02T07:00:00Z", "end": "2027-03-02T17:00:00Z"}
      ]
    }
  ],
  "jobs": [
    {
      "name": "Converter fault", "turbine": "T1", "priority": 1, "skills": ["electrical"],
      "climb": {"minutes": 25, "wind_limit": 12},
      "work": {"minutes": 150, "wind_limit": 12},
      "descent": {"minutes": 20, "wind_limit": 12}
    },
    {
      "name": "Blade repair", "turbine": "T4", "priority": 1, "skills": ["rope"],
      "climb": {"minutes": 25, "wind_limit": 12},
      "work": {"minutes": 120, "wind_limit": 8},
      "descent": {"minutes": 20, "wind_limit": 12}
    },
    {
      "name": "Gearbox oil", "turbine": "T2", "priority": 2, "skills": ["mechanical"],
      "climb": {"minutes": 25, "wind_limit": 12},
      "work": {"minutes": 120, "wind_limit": 12},
      "descent": {"minutes": 20, "wind_limit": 12}
    },
    {
      "name": "Yaw motor swap", "turbine": "T3", "priority": 2, "skills": ["mechanical", "electrical"],
      "climb": {"minutes": 25, "wind_limit": 12},
      "work": {"minutes": 390, "wind_limit": 12},
      "descent": {"minutes": 20, "wind_limit": 12}
    },
    {
      "name": "Bolt check", "turbine": "T3", "priority": 3, "skills": ["mechanical"],
      "climb": {"minutes": 25, "wind_limit": 12},
      "work": {"minutes": 90, "wind_limit": 12},
      "descent": {"minutes": 20, "wind_limit": 12}
    },
    {
      "name": "Lightning test", "turbine": "T2", "priority": 3, "skills": ["electrical"],
      "climb": {"minutes": 25, "wind_limit": 12},
      "work": {"minutes": 100, "wind_limit": 12},
      "descent": {"minutes": 20, "wind_limit": 12}
    },
    {
      "name": "Blade survey", "turbine": "T1", "priority": 4, "skills": ["rope"],
      "climb": {"minutes": 25, "wind_limit": 12},
      "work": {"minutes": 90, "wind_limit": 8},
      "descent": {"minutes": 20, "wind_limit": 12}
    }
  ]
}
