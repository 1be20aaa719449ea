{
  "plan": {"title": "Test site", "target": 90, "hemisphere": "northern", "seasons": ["spring", "summer", "autumn", "winter"]},
  "habitats": ["Pond"],
  "visits": [
    {"id": "Pond 2026-01-10", "date": "2026-01-10", "habitat": "Pond", "minutes": 60, "conditions": {"sky": "sunny", "wind": "calm"}, "found": ["Herring gull (Larus argentatus)", "Smooth newt (Lissotriton vulgaris)", "Mallard (Anas platyrhynchos)", "Common sedge (Carex nigra)"], "notes": ""},
    {"id": "Pond 2026-04-10", "date": "2026-04-10", "habitat": "Pond", "minutes": 60, "conditions": {"sky": "sunny", "wind": "calm"}, "found": ["Herring gull (Larus argentatus)", "Smooth newt (Lissotriton vulgaris)", "Mallard (Anas platyrhynchos)", "Common sedge (Carex nigra)", "Gull sp."], "notes": ""},
    {"id": "Pond 2026-05-10", "date": "2026-05-10", "habitat": "Pond", "minutes": 60, "conditions": {"sky": "sunny", "wind": "calm"}, "found": ["Herring gull (Larus argentatus)", "Smooth newt (Lissotriton vulgaris)", "Mallard (Anas platyrhynchos)", "Common sedge (Carex nigra)", "Newt sp."], "notes": ""},
    {"id": "Pond 2026-07-10", "date": "2026-07-10", "habitat": "Pond", "minutes": 60, "conditions": {"sky": "sunny", "wind": "calm"}, "found": ["Herring gull (Larus argentatus)", "Smooth newt (Lissotriton vulgaris)", "Mallard (Anas platyrhynchos)", "Common sedge (Carex nigra)", "Duck sp."], "notes": ""},
    {"id": "Pond 2026-10-10", "date": "2026-10-10", "habitat": "Pond", "minutes": 60, "conditions": {"sky": "sunny", "wind": "calm"}, "found": ["Herring gull (Larus argentatus)", "Smooth newt (Lissotriton vulgaris)", "Mallard (Anas platyrhynchos)", "Common sedge (Carex nigra)"], "notes": ""}
  ],
  "rulings": [],
  "has_current_rulings": true
}
