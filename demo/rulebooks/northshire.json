{
  "authority": "northshire",
  "name": "Northshire County",
  "calendar": {
    "from": "2027-01-01",
    "through": "2027-12-31",
    "weekend": ["saturday", "sunday"],
    "holidays": ["2027-01-01", "2027-03-03", "2027-12-27"]
  },
  "rules": [
    {
      "id": "northshire/food-card",
      "title": "Apply for a county food handler's card",
      "source": "Health Code 7.2",
      "when": {"answer": ["national/trade", {"one_of": ["bakery", "cafe"]}]},
      "due": {"from": "start", "plus": {"business_days": 5}},
      "replaces": ["national/food-notice"]
    },
    {
      "id": "northshire/pay-statement",
      "title": "Give the worker a pay range statement",
      "source": "Fair Pay Order 3",
      "in_force": {"from": "2027-09-01"},
      "due": {"from": "start"}
    }
  ]
}
