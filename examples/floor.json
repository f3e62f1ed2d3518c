{
  "start": "2027-03-01 07:00",
  "calendars": [
    {"name": "plumbers", "shifts": [{"days": ["mon", "tue", "wed", "thu"], "hours": ["07:00-17:00"]}]},
    {"name": "painters", "shifts": [{"days": ["mon", "tue", "wed", "thu", "fri"], "hours": ["08:00-16:00"]}]},
    {"name": "always", "shifts": [{"hours": ["00:00-24:00"]}]}
  ],
  "tasks": [
    {"name": "pipes", "calendar": "plumbers", "minutes": 2400},
    {"name": "concrete", "calendar": "always", "minutes": 4320},
    {"name": "walls", "calendar": "painters", "minutes": 960},
    {"name": "ceiling", "calendar": "painters", "minutes": 480}
  ],
  "links": [
    {"from": "pipes", "to": "concrete"},
    {"from": "concrete", "to": "walls"},
    {"from": "ceiling", "to": "walls"}
  ]
}
