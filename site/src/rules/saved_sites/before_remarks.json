{
  "plan": {"title": "Test site", "target": 90, "hemisphere": "northern", "seasons": ["spring", "summer", "autumn", "winter"]},
  "habitats": ["Pond"],
  "visits": [
    {"id": "Pond 2026-01-10", "date": "2026-01-10", "habitat": "Pond", "minutes": 60, "conditions": {"sky": "sunny", "wind": "calm"}, "found": ["Herring gull", "Smooth newt", "Mallard", "Carex nigra"], "notes": ""},
    {"id": "Pond 2026-04-10", "date": "2026-04-10", "habitat": "Pond", "minutes": 60, "conditions": {"sky": "sunny", "wind": "calm"}, "found": ["Herring gull", "Smooth newt", "Mallard", "Carex nigra", "Gull sp. (juvenile)"], "notes": ""},
    {"id": "Pond 2026-05-10", "date": "2026-05-10", "habitat": "Pond", "minutes": 60, "conditions": {"sky": "sunny", "wind": "calm"}, "found": ["Herring gull", "Smooth newt", "Mallard", "Carex nigra", "Newt sp. (larva)"], "notes": ""},
    {"id": "Pond 2026-07-10", "date": "2026-07-10", "habitat": "Pond", "minutes": 60, "conditions": {"sky": "sunny", "wind": "calm"}, "found": ["Herring gull", "Smooth newt", "Mallard", "Carex nigra", "Carex sp. (vegetative)"], "notes": ""},
    {"id": "Pond 2026-10-10", "date": "2026-10-10", "habitat": "Pond", "minutes": 60, "conditions": {"sky": "sunny", "wind": "calm"}, "found": ["Herring gull", "Smooth newt", "Mallard", "Carex nigra"], "notes": ""}
  ],
  "rulings": []
}
