{
  "policy": {
    "owner": "Dana Ortiz",
    "pet": "Biscuit",
    "start": "2026-03-01",
    "deductible": 250.00,
    "percent": 80,
    "overall_limit": 5000.00,
    "covers": [
      {"category": "injury", "waiting_days": 3, "limit": 3000.00},
      {"category": "illness", "waiting_days": 14},
      {"category": "dental", "waiting_days": 180, "limit": 500.00},
      {"category": "routine", "limit": 150.00}
    ]
  },
  "invoices": [
    {
      "title": "Maple Vet 1042",
      "lines": [
        {"number": 1, "item": {"treated": "2026-03-09", "description": "Ear infection exam", "charge": 68.00, "category": "illness"}},
        {"number": 2, "item": {"treated": "2026-03-09", "description": "Torn claw dressing", "charge": 90.00, "category": "injury"}}
      ]
    },
    {
      "title": "Maple Vet 1187",
      "lines": [
        {"number": 1, "item": {"treated": "2026-06-12", "description": "Leg X-rays", "charge": 240.00, "category": "injury"}},
        {"number": 2, "item": {"treated": "2026-06-12", "description": "Stitches and checkup", "charge": 415.50}},
        {"number": 3, "item": {"treated": "2026-06-12", "description": "Vaccinations", "charge": 135.00, "category": "routine"}},
        {"number": 4, "item": {"treated": "2026-06-12", "description": "Kibble, 12 lb", "charge": 54.99, "category": "food"}}
      ]
    }
  ]
}
