{
  "bath_litres": 5000,
  "prices_per_kg": {"hypochlorite": 1.40, "citric acid": 2.10},
  "recipes": [
    {"name": "quick bleach", "steps": [
      {"chemical": "hypochlorite", "dose_mg_per_litre": 200, "soak_minutes": 30, "flush_litres": 8000}
    ]},
    {"name": "overnight soak", "steps": [
      {"chemical": "hypochlorite", "dose_mg_per_litre": 100, "soak_minutes": 720, "flush_litres": 8000}
    ]},
    {"name": "bleach then acid", "steps": [
      {"chemical": "hypochlorite", "dose_mg_per_litre": 500, "soak_minutes": 60, "flush_litres": 8000},
      {"chemical": "citric acid", "dose_mg_per_litre": 2000, "soak_minutes": 60, "flush_litres": 8000}
    ]},
    {"name": "shock dose", "steps": [
      {"chemical": "hypochlorite", "dose_mg_per_litre": 6000, "soak_minutes": 20, "flush_litres": 8000}
    ]},
    {"name": "strong and short", "steps": [
      {"chemical": "hypochlorite", "dose_mg_per_litre": 400, "soak_minutes": 15, "flush_litres": 8000}
    ]}
  ]
}
