{
  "authority": "millbrook",
  "name": "Town of Millbrook",
  "within": ["northshire"],
  "calendar": {
    "from": "2027-01-01",
    "through": "2027-12-31",
    "weekend": ["sunday", "monday"],
    "holidays": ["2027-01-01", "2027-02-26"]
  },
  "questions": [
    {"id": "millbrook/early-shifts", "text": "Will any shift begin before 6 a.m.?", "kind": "yes_no"}
  ],
  "rules": [
    {
      "id": "millbrook/youth-permit",
      "title": "Get a permit for a minor's early shifts",
      "source": "Bylaw 22",
      "when": {"all": [{"term": "national/minor"}, {"answer": ["millbrook/early-shifts", "yes"]}]},
      "due": {"from": "start", "plus": {"business_days": -3}}
    }
  ]
}
