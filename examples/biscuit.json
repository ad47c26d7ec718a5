{
  "invoices": [
    {
      "title": "Maple Vet 1042",
      "lines": [
        {"number": 1, "item": {"treated": "2026-03-09", "description": "Ear infection exam", "charge": 68.00, "category": "illness"}},
        {"number": 2, "item": {"treated": "2026-03-09", "description": "Torn claw dressing", "charge": 90.00, "category": "injury"}}
      ]
    },
    {
      "title": "Maple Vet 1187",
      "lines": [
        {"number": 1, "item": {"treated": "2026-06-12", "description": "Leg X-rays", "charge": 240.00, "category": "injury"}},
        {"number": 2, "item": {"treated": "2026-06-12", "description": "Stitches and checkup", "charge": 415.50}},
        {"number": 3, "item": {"treated": "2026-06-12", "description": "Vaccinations", "charge": 135.00, "category": "routine"}},
        {"number": 4, "item": {"treated": "2026-06-12", "description": "Kibble, 12 lb", "charge": 54.99, "category": "food"}}
      ]
    }
  ]
}
