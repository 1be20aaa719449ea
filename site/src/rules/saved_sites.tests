// Sites as earlier builds saved them, oldest first. The JSON is written out, so that today's rules
// have no say in it. Each site is called "Test site".
import json
import ./groups { Ruling }
import ./helpers { visit_to }
import ./names { Name }

// A remark was still read as part of the name.
pub const pond_before_remarks: [u8] = embed "saved_sites/before_remarks.json"

// A name's groups were only guessed from the whole of it, and not from its brackets.
pub const pond_before_parts: [u8] = embed "saved_sites/before_parts.json"

// Doubts, slashes and "nil" weren't yet read as they are today.
pub fn site_before_doubts(found: Str, rulings: List<Ruling> = []) -> Text {
  """
    \{"plan": \{"title": "Test site"}, "habitats": ["Wood"], "has_current_rulings": true,
    "visits": [{json.encode(visit_to("Wood", "2026-05-01", found))}],
    "rulings": {json.encode(rulings)}}
    """
}

// There were no survey types. Five of its visits found birds, and two found bats.
pub const wood_before_types: [u8] = embed "saved_sites/before_types.json"

// There was no limit on a type's species. Its one type is Amphibians.
pub const pond_before_limits: [u8] = embed "saved_sites/before_limits.json"

// Woodpigeon and Wood pigeon were two names, and she put the one with this key in "Bird sp.".
pub fn site_before_joined_spellings(member: Str) -> Text {
  visits = [
    visit_to("Wood", "2026-05-01", "Woodpigeon"),
    visit_to("Pond", "2026-05-02", "Wood pigeon,Bird sp."),
  ]
  """
    \{"stet_version": 2, "title": "Test site", "hemisphere": "northern",
    "types": [\{"id": "general", "name": "General"}], "habitats": ["Wood", "Pond"],
    "visits": {json.encode(visits.list())}, "has_current_rulings": true,
    "has_rulings_for_doubts": true, "rulings":
    [\{"member": \{"key": "{member}", "is_vague": false}, "group": "bird", "is_member": true}]}
    """
}

// A ruling with its keys as they were saved, which may not be any name's today.
pub fn saved_ruling(member: Str, group: Str, is_member: Bool, is_vague: Bool = false) -> Ruling {
  Ruling { member: Name { key: member, is_vague }, group, is_member }
}
