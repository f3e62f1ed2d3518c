{
  "start": "2027-03-01 08:00",
  "calendars": [{
    "name": "painters",
    "shifts": [{"days": ["mon", "tue", "wed", "thu", "fri"], "hours": ["08:00-16:00"]}],
    "exceptions": [{"from": "2027-03-02"}]
  }],
  "tasks": [
    {"name": "prime", "calendar": "painters", "minutes": 480},
    {"name": "paint", "calendar": "painters", "minutes": 90}
  ],
  "links": [{"from": "prime", "to": "paint", "kind": "finish_to_start", "lag": 30}]
}
