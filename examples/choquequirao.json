{
  "name": "Choquequirao",
  "currency": "USD",
  "group": { "smallest": 2, "largest": 12 },
  "days": [
    { "name": "Saywite", "days_home": 1 },
    { "name": "Capuliyoc", "animals_allowed": true, "crew_change": true },
    { "name": "Santa Rosa", "animals_allowed": true },
    { "name": "Choquequirao", "animals_allowed": true },
    { "name": "Maizal", "animals_allowed": true },
    { "name": "Yanama", "animals_allowed": true },
    { "name": "Totora", "animals_allowed": true, "days_home": 2 }
  ],
  "equipment": [
    { "name": "duffel", "kg": 7, "per": "client" },
    { "name": "client tent", "kg": 4.5, "per": "client", "shared_by": 2 },
    { "name": "dining tent", "kg": 14, "per": "client", "shared_by": 10 },
    { "name": "kitchen", "kg": 18, "per": "group" },
    { "name": "gas bottle", "kg": 10, "per": "person", "shared_by": 15 },
    { "name": "crew tent", "kg": 5, "per": "crew", "shared_by": 4 },
    { "name": "crew kit", "kg": 4, "per": "crew" }
  ],
  "client_food": { "kg_per_day": 1.5, "cost_per_day": 14 },
  "crew_food": { "kg_per_day": 1.1, "cost_per_day": 7 },
  "guides": { "clients_each": 8, "wage_per_day": 70 },
  "cooks": { "clients_each": 12, "wage_per_day": 50 },
  "porters": { "available": 40, "limit_kg": 25, "wage_per_day": 37 },
  "animals": {
    "available": 12,
    "limit_kg": 50,
    "hire_per_day": 15,
    "fodder": { "kg_per_day": 2, "cost_per_day": 1.5 },
    "handlers": { "animals_each": 4, "wage_per_day": 30 }
  },
  "permits": [
    { "name": "trail permit", "price": 120, "per": "client" },
    { "name": "porter permit", "price": 12, "per": "porter" }
  ],
  "transport": [
    { "name": "minibus", "price": 160, "per": "person", "shared_by": 18 },
    { "name": "train", "price": 75, "per": "client" }
  ],
  "terms": {
    "margin_percent": 20,
    "commission_percent": 10,
    "discounts": [
      { "from_clients": 6, "percent": 5 },
      { "from_clients": 10, "percent": 8 }
    ]
  }
}
