{
  "authority": "national",
  "name": "Republic of Arden",
  "calendar": {
    "from": "2027-01-01",
    "through": "2027-12-31",
    "weekend": ["saturday", "sunday"],
    "holidays": ["2027-01-01", "2027-02-24", "2027-03-26", "2027-03-29", "2027-12-27"]
  },
  "questions": [
    {"id": "national/directs-work", "text": "Will you decide how and when the work is done?", "kind": "yes_no"},
    {"id": "national/trade", "text": "What kind of business is it?", "kind": {"choice": ["bakery", "cafe", "shop", "office"]}},
    {"id": "national/weekly-hours", "text": "How many hours a week is the job?", "kind": {"number": {"min": 0, "max": 168}}},
    {"id": "national/birth-date", "text": "When was the worker born?", "kind": "date"},
    {"id": "national/first-payday", "text": "When is the first payday?", "kind": "date"},
    {"id": "national/drives", "text": "Will the worker drive for you?", "kind": "yes_no"}
  ],
  "definitions": [
    {"id": "national/employee", "means": {"answer": ["national/directs-work", "yes"]}},
    {"id": "national/minor", "means": {"not": {"answer": ["national/birth-date", {"years_ago_at_least": 18}]}}},
    {
      "id": "national/regular-employee",
      "in_force": {"through": "2027-06-30"},
      "means": {"all": [{"term": "national/employee"}, {"answer": ["national/weekly-hours", {"at_least": 20}]}]}
    },
    {
      "id": "national/regular-employee",
      "in_force": {"from": "2027-07-01"},
      "means": {"all": [{"term": "national/employee"}, {"answer": ["national/weekly-hours", {"at_least": 12}]}]}
    }
  ],
  "rules": [
    {
      "id": "national/register",
      "title": "Register as an employer",
      "source": "Payroll Act s. 4",
      "when": {"term": "national/employee"},
      "due": {"from": "start", "plus": {"business_days": -5}}
    },
    {
      "id": "national/tax-account",
      "title": "Open a wage tax account",
      "source": "Payroll Act s. 6",
      "when": {"term": "national/employee"},
      "due": {"from": {"step": "national/register"}, "plus": {"business_days": 10}}
    },
    {
      "id": "national/wage-report",
      "title": "File the first wage report",
      "source": "Payroll Act s. 11",
      "when": {"term": "national/employee"},
      "due": {"from": {"answer": "national/first-payday"}, "plus": {"business_days": 3}}
    },
    {
      "id": "national/pension",
      "title": "Enrol the worker in a pension",
      "source": "Pensions Act s. 2",
      "when": {"all": [{"term": "national/regular-employee"}, {"not": {"term": "national/minor"}}]},
      "due": {"from": "start", "plus": {"days": 30}}
    },
    {
      "id": "national/food-notice",
      "title": "Notify the Food Agency of a food handler",
      "source": "Food Act s. 19",
      "when": {"answer": ["national/trade", {"one_of": ["bakery", "cafe"]}]},
      "due": {"from": "start", "plus": {"days": 14}}
    },
    {
      "id": "national/licence-check",
      "title": "Check the worker's driving licence",
      "source": "Roads Act s. 31",
      "when": {"answer": ["national/drives", "yes"]},
      "due": {"from": "start"}
    }
  ]
}
