{
  "plan": {"title": "Alder Mill Fen"},
  "habitats": ["Wet woodland", "Hay meadow", "Reedbed", "Mill pond"],
  "visits": [
    {"id": "example-01-17", "date": "2026-01-17", "habitat": "Wet woodland", "minutes": 60, "conditions": {"sky": "sunny", "wind": "calm", "celsius": 1}, "found": ["Robin", "Blue tit", "Great tit", "Blackbird", "Woodpigeon", "Treecreeper", "Redwing", "Woodcock"]},
    {"id": "example-02-07", "date": "2026-02-07", "habitat": "Reedbed", "minutes": 45, "conditions": {"sky": "rain", "wind": "windy", "celsius": 3}, "found": [], "notes": "Driving rain. Nothing seen or heard."},
    {"id": "example-02-21", "date": "2026-02-21", "habitat": "Wet woodland", "minutes": 90, "conditions": {"sky": "cloudy", "wind": "calm", "celsius": 4}, "found": ["Robin", "Blue tit", "Great tit", "Blackbird", "Woodpigeon", "Jay", "Siskin", "Tawny owl"]},
    {"id": "example-03-21", "date": "2026-03-21", "habitat": "Wet woodland", "minutes": 120, "conditions": {"sky": "cloudy", "wind": "calm", "celsius": 7}, "found": ["Wren", "Robin", "Great tit", "Woodpigeon", "Treecreeper", "Chiffchaff", "Blackcap", "Willow warbler", "Muntjac"]},
    {"id": "example-03-28", "date": "2026-03-28", "habitat": "Hay meadow", "minutes": 90, "conditions": {"sky": "cloudy", "wind": "breezy", "celsius": 7}, "found": ["Skylark", "Meadow pipit", "Goldfinch", "Orange-tip", "Common blue", "Red-tailed bumblebee", "Buff-tailed bumblebee", "Starling"]},
    {"id": "example-04-04", "date": "2026-04-04", "habitat": "Mill pond", "minutes": 60, "conditions": {"sky": "sunny", "wind": "calm", "celsius": 12}, "found": ["Mallard", "Coot", "Moorhen", "Mute swan", "Blue-tailed damselfly", "Smooth newt", "Gadwall"]},
    {"id": "example-04-11", "date": "2026-04-11", "habitat": "Reedbed", "minutes": 75, "conditions": {"sky": "showers", "wind": "calm", "celsius": 11}, "found": ["Reed bunting", "Cetti's warbler", "Moorhen", "Reed warbler", "Sedge warbler", "Cuckoo", "Hairy dragonfly", "Otter", "Chinese water deer"]},
    {"id": "example-04-18", "date": "2026-04-18", "habitat": "Wet woodland", "minutes": 90, "conditions": {"sky": "sunny", "wind": "calm", "celsius": 14}, "found": ["Wren", "Robin", "Blue tit", "Great tit", "Woodpigeon", "Treecreeper", "Song thrush", "Jay", "Goldcrest", "Marsh tit", "Chiffchaff", "Blackcap"]},
    {"id": "example-04-25", "date": "2026-04-25", "habitat": "Hay meadow", "minutes": 90, "conditions": {"sky": "cloudy", "wind": "calm", "celsius": 10}, "found": ["Meadow pipit", "Goldfinch", "Bumblebee sp.", "Kestrel", "Carrion crow", "Yellowhammer", "Buzzard", "Orange-tip", "Red-tailed bumblebee", "Starling"], "notes": "A queen flew past too fast to name."},
    {"id": "example-05-02", "date": "2026-05-02", "habitat": "Reedbed", "minutes": 90, "conditions": {"sky": "sunny", "wind": "calm", "celsius": 16}, "found": ["Reed bunting", "Cetti's warbler", "Water rail", "Wren", "Marsh harrier", "Moorhen", "Reed warbler", "Sedge warbler", "Bittern", "Hairy dragonfly", "Little egret"]},
    {"id": "example-05-09", "date": "2026-05-09", "habitat": "Hay meadow", "minutes": 90, "conditions": {"sky": "sunny", "wind": "calm", "celsius": 14}, "found": ["Skylark", "Meadow pipit", "Goldfinch", "Kestrel", "Carrion crow", "Linnet", "Swallow", "Common blue", "Peacock", "Red-tailed bumblebee", "Buff-tailed bumblebee"]},
    {"id": "example-05-16", "date": "2026-05-16", "habitat": "Wet woodland", "minutes": 120, "conditions": {"sky": "sunny", "wind": "calm", "celsius": 18}, "found": ["Wren", "Robin", "Blue tit", "Long-tailed tit", "Goldcrest", "Chiffchaff", "Blackcap", "Speckled wood", "Bullfinch"]},
    {"id": "example-05-23", "date": "2026-05-23", "habitat": "Reedbed", "minutes": 90, "conditions": {"sky": "sunny", "wind": "calm", "celsius": 14}, "found": ["Reed bunting", "Cetti's warbler", "Water rail", "Wren", "Moorhen", "Reed warbler", "Cuckoo", "Bittern", "Grasshopper warbler"]},
    {"id": "example-05-30", "date": "2026-05-30", "habitat": "Hay meadow", "minutes": 60, "conditions": {"sky": "cloudy", "wind": "breezy", "celsius": 15}, "found": ["Skylark", "Kestrel", "Brown hare", "Carrion crow", "Buzzard", "Orange-tip", "Peacock", "Green woodpecker"]},
    {"id": "example-06-06", "date": "2026-06-06", "habitat": "Mill pond", "minutes": 120, "conditions": {"sky": "showers", "wind": "breezy", "celsius": 20}, "found": ["Mallard", "Coot", "Moorhen", "Mute swan", "Little grebe", "Blue-tailed damselfly", "Emperor dragonfly", "Gull sp.", "Damselfly sp."], "notes": "One immature gull, high overhead."},
    {"id": "example-06-13", "date": "2026-06-13", "habitat": "Wet woodland", "minutes": 90, "conditions": {"sky": "sunny", "wind": "calm", "celsius": 17}, "found": ["Wren", "Robin", "Blue tit", "Great tit", "Woodpigeon", "Long-tailed tit", "Song thrush", "Jay", "Chiffchaff", "Blackcap", "Willow warbler"]},
    {"id": "example-06-20", "date": "2026-06-20", "habitat": "Hay meadow", "minutes": 60, "conditions": {"sky": "showers", "wind": "calm", "celsius": 20}, "found": ["Goldfinch", "Swallow", "Meadow brown", "Ringlet", "Small copper", "Small skipper", "Starling"]},
    {"id": "example-06-27", "date": "2026-06-27", "habitat": "Reedbed", "minutes": 60, "conditions": {"sky": "showers", "wind": "calm", "celsius": 17}, "found": ["Reed bunting", "Cetti's warbler", "Reed warbler", "Grass snake", "Brown hawker", "Migrant hawker", "Common frog"]},
    {"id": "example-07-04", "date": "2026-07-04", "habitat": "Hay meadow", "minutes": 90, "conditions": {"sky": "showers", "wind": "calm", "celsius": 23}, "found": ["Meadow pipit", "Kestrel", "Brown hare", "Carrion crow", "Meadow brown", "Ringlet", "Common blue", "Small skipper", "Peacock", "Buff-tailed bumblebee", "Barn owl"]},
    {"id": "example-07-18", "date": "2026-07-18", "habitat": "Wet woodland", "minutes": 60, "conditions": {"sky": "cloudy", "wind": "breezy", "celsius": 21}, "found": ["Wren", "Robin", "Blue tit", "Great tit", "Blackbird", "Long-tailed tit", "Treecreeper", "Goldcrest", "Blackcap", "Bullfinch"]},
    {"id": "example-07-25", "date": "2026-07-25", "habitat": "Hay meadow", "minutes": 75, "conditions": {"sky": "showers", "wind": "breezy", "celsius": 20}, "found": ["Skylark", "Meadow pipit", "Kestrel", "Swallow", "Common blue", "Small skipper", "Red-tailed bumblebee", "Starling", "Roe deer"]},
    {"id": "example-08-01", "date": "2026-08-01", "habitat": "Reedbed", "minutes": 120, "conditions": {"sky": "sunny", "wind": "calm", "celsius": 22}, "found": ["Cetti's warbler", "Water rail", "Marsh harrier", "Reed warbler", "Sedge warbler", "Migrant hawker", "Sand martin"]},
    {"id": "example-08-08", "date": "2026-08-08", "habitat": "Mill pond", "minutes": 90, "conditions": {"sky": "sunny", "wind": "calm", "celsius": 20}, "found": ["Mallard", "Coot", "Moorhen", "Mute swan", "Little grebe", "Grey heron", "Tufted duck", "Azure damselfly", "Blue-tailed damselfly", "Emperor dragonfly", "Common darter"]},
    {"id": "example-08-15", "date": "2026-08-15", "habitat": "Hay meadow", "minutes": 90, "conditions": {"sky": "cloudy", "wind": "calm", "celsius": 22}, "found": ["Meadow pipit", "Goldfinch", "Carrion crow", "Yellowhammer", "Woodpigeon", "Swallow", "Meadow brown", "Common blue", "Peacock", "Red-tailed bumblebee"]},
    {"id": "example-08-22", "date": "2026-08-22", "habitat": "Wet woodland", "minutes": 90, "conditions": {"sky": "showers", "wind": "calm", "celsius": 21}, "found": ["Wren", "Robin", "Blue tit", "Great tit", "Blackbird", "Woodpigeon", "Treecreeper", "Great spotted woodpecker", "Marsh tit", "Chiffchaff", "Blackcap", "Speckled wood", "Bat sp."], "notes": "Stayed until dusk, without a detector."},
    {"id": "example-08-29", "date": "2026-08-29", "habitat": "Reedbed", "minutes": 60, "conditions": {"sky": "cloudy", "wind": "calm", "celsius": 21}, "found": ["Reed bunting", "Cetti's warbler", "Water rail", "Moorhen", "Reed warbler", "Sedge warbler", "Water vole", "Sand martin"]},
    {"id": "example-10-03", "date": "2026-10-03", "habitat": "Hay meadow", "minutes": 60, "conditions": {"sky": "showers", "wind": "calm", "celsius": 16}, "found": ["Linnet", "Buff-tailed bumblebee", "Fieldfare"]},
    {"id": "example-09-26", "date": "2026-09-26", "habitat": "Wet woodland", "minutes": 120, "conditions": {"sky": "cloudy", "wind": "breezy", "celsius": 18}, "found": ["Wren", "Blue tit", "Great tit", "Blackbird", "Woodpigeon", "Long-tailed tit", "Goldcrest", "Siskin", "Muntjac", "Bullfinch", "Warbler sp."]},
    {"id": "example-10-17", "date": "2026-10-17", "habitat": "Hay meadow", "minutes": 60, "conditions": {"sky": "cloudy", "wind": "calm", "celsius": 12}, "found": ["Carrion crow", "Yellowhammer", "Woodpigeon", "Small copper", "Peacock", "Buff-tailed bumblebee", "Fieldfare", "Starling"]},
    {"id": "example-10-24", "date": "2026-10-24", "habitat": "Wet woodland", "minutes": 120, "conditions": {"sky": "sunny", "wind": "breezy", "celsius": 14}, "found": ["Wren", "Robin", "Blue tit", "Great tit", "Woodpigeon", "Song thrush", "Siskin", "Redwing", "Bullfinch", "Tawny owl", "Speckled wood"]},
    {"id": "example-11-28", "date": "2026-11-28", "habitat": "Wet woodland", "minutes": 60, "conditions": {"sky": "fog", "wind": "calm", "celsius": 6}, "found": ["Wren", "Robin", "Blue tit", "Blackbird", "Long-tailed tit", "Song thrush", "Great spotted woodpecker", "Redwing"]},
    {"id": "example-12-12", "date": "2026-12-12", "habitat": "Reedbed", "minutes": 120, "conditions": {"sky": "sunny", "wind": "calm", "celsius": 3}, "found": ["Reed bunting", "Cetti's warbler", "Water rail", "Bearded tit", "Snipe"]}
  ]
}
