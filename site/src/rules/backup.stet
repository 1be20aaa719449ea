// A site as a file, which can be kept safe or moved to another device.
import json
import ./survey { Survey }

pub fn write(site: Survey) -> Text { json.encode(site) }

// A file may have been edited by hand, so its site is built afresh as the page would have built it.
// Returns none if it isn't a backup, or if that would lose a visit because two have the same id.
pub fn restore(text: Str) -> Survey? {
  found = try json.try_decode<Survey>(text)
  var site = Survey(found.plan)
  for habitat in found.habitats { _ = site.add_habitat(habitat) }
  for one in found.visits { site.save_visit(one) }
  for ruling in found.rulings { site.rule(ruling) }
  if site.visits.size == found.visits.size { site } else { none }
}
