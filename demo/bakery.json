{
  "address": "12 Mill Lane, Millbrook",
  "start_date": "2027-03-01",
  "answers": {
    "national/directs-work": true,
    "national/trade": "bakery",
    "national/weekly-hours": 32.5,
    "national/drives": false
  },
  "done": {}
}
