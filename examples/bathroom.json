{
  "start": "2027-03-01 07:00",
  "status_date": "2027-03-03 07:00",
  "calendars": [
    {
      "name": "plumbers",
      "shifts": [{"days": ["mon", "tue", "wed", "thu"], "hours": ["07:00-17:00"]}]
    },
    {
      "name": "painters",
      "shifts": [{"days": ["mon", "tue", "wed", "thu", "fri"], "hours": ["08:00-12:00", "13:00-17:00"]}],
      "exceptions": [{"from": "2027-03-09"}]
    },
    {"name": "always", "shifts": [{"hours": ["00:00-24:00"]}]}
  ],
  "tasks": [
    {"name": "strip", "calendar": "painters", "minutes": 480,
     "progress": {"state": "finished", "start": "2027-03-01 08:00", "finish": "2027-03-01 17:00"}},
    {"name": "pipes", "calendar": "plumbers", "minutes": 1800,
     "progress": {"state": "started", "start": "2027-03-02 07:00", "minutes_done": 600}},
    {"name": "ceiling", "calendar": "painters", "minutes": 480},
    {"name": "concrete", "calendar": "always", "minutes": 4320},
    {"name": "walls", "calendar": "painters", "minutes": 960},
    {"name": "fittings", "calendar": "plumbers", "minutes": 600},
    {"name": "handover", "calendar": "always", "minutes": 0}
  ],
  "links": [
    {"from": "strip", "to": "pipes"},
    {"from": "strip", "to": "ceiling"},
    {"from": "pipes", "to": "concrete"},
    {"from": "concrete", "to": "walls"},
    {"from": "ceiling", "to": "walls"},
    {"from": "walls", "to": "fittings", "lag": 720, "calendar": "always"},
    {"from": "fittings", "to": "handover"}
  ],
  "fixed_dates": [{"task": "walls", "rule": "finish_by", "at": "2027-03-09 17:00"}]
}
