{
  "plan": {"title": "Test site", "target": 90, "hemisphere": "northern", "seasons": ["spring", "summer", "autumn", "winter"]},
  "habitats": ["Wood"],
  "visits": [
    {"id": "01-10", "date": "2026-01-10", "habitat": "Wood", "minutes": 60, "conditions": {"sky": "sunny", "wind": "calm"}, "found": ["Wren", "Robin", "Jay"], "notes": ""},
    {"id": "04-10", "date": "2026-04-10", "habitat": "Wood", "minutes": 60, "conditions": {"sky": "sunny", "wind": "calm"}, "found": ["Wren", "Robin", "Jay"], "notes": ""},
    {"id": "07-10", "date": "2026-07-10", "habitat": "Wood", "minutes": 60, "conditions": {"sky": "sunny", "wind": "calm"}, "found": ["Wren", "Robin", "Jay"], "notes": ""},
    {"id": "10-10", "date": "2026-10-10", "habitat": "Wood", "minutes": 60, "conditions": {"sky": "sunny", "wind": "calm"}, "found": ["Wren", "Robin", "Jay"], "notes": ""},
    {"id": "11-10", "date": "2026-11-10", "habitat": "Wood", "minutes": 60, "conditions": {"sky": "sunny", "wind": "calm"}, "found": ["Wren", "Robin", "Jay"], "notes": ""},
    {"id": "06-15", "date": "2026-06-15", "habitat": "Wood", "minutes": 60, "conditions": {"sky": "sunny", "wind": "calm"}, "found": ["Noctule", "Serotine"], "notes": ""},
    {"id": "08-15", "date": "2026-08-15", "habitat": "Wood", "minutes": 60, "conditions": {"sky": "sunny", "wind": "calm"}, "found": ["Noctule"], "notes": ""}
  ],
  "rulings": [],
  "renamings": [],
  "has_current_rulings": true,
  "has_rulings_for_doubts": true
}
