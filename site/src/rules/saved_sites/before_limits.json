{
  "stet_version": 2,
  "title": "Test site",
  "hemisphere": "northern",
  "types": [{"id": "general", "name": "Amphibians", "target": 90, "seasons": ["spring"], "left_out": []}],
  "habitats": ["Pond"],
  "visits": [
    {"id": "01", "type_id": "general", "date": "2026-04-01", "habitat": "Pond", "minutes": 60, "conditions": {"sky": "sunny", "wind": "calm"}, "found": ["Common frog", "Common toad", "Smooth newt", "Palmate newt"], "notes": ""},
    {"id": "08", "type_id": "general", "date": "2026-04-08", "habitat": "Pond", "minutes": 60, "conditions": {"sky": "sunny", "wind": "calm"}, "found": ["Common frog", "Common toad", "Smooth newt", "Great crested newt"], "notes": ""},
    {"id": "15", "type_id": "general", "date": "2026-04-15", "habitat": "Pond", "minutes": 60, "conditions": {"sky": "sunny", "wind": "calm"}, "found": ["Common frog", "Common toad", "Smooth newt", "Natterjack toad"], "notes": ""},
    {"id": "22", "type_id": "general", "date": "2026-04-22", "habitat": "Pond", "minutes": 60, "conditions": {"sky": "sunny", "wind": "calm"}, "found": ["Common frog", "Common toad", "Smooth newt"], "notes": ""},
    {"id": "29", "type_id": "general", "date": "2026-04-29", "habitat": "Pond", "minutes": 60, "conditions": {"sky": "sunny", "wind": "calm"}, "found": ["Common frog", "Common toad", "Smooth newt"], "notes": ""}
  ],
  "rulings": [],
  "renamings": [],
  "removed_types": [],
  "has_current_rulings": true,
  "has_rulings_for_doubts": true
}
