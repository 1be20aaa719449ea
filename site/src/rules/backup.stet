// A site as a file, which can be kept safe or moved to another device.
import json
import ./survey { Survey }
import ./visit { Visit }

pub fn write(site: Survey) -> Text { json.encode(site) }

// A file may have been edited by hand, so its habitats and rulings are added afresh.
// Returns none if it isn't a backup, or if that would lose a visit because two have the same id.
pub fn restore(text: Str) -> Survey? { rebuilt((try json.try_decode<Survey>(text)).up_to_date()) }

fn rebuilt(found: Survey) -> Survey? {
  claim (result is none) == not found.visits.all_distinct(one => one.id)
  claim if result is some(site) {
    site.plan == found.plan
      and site.visits.size == found.visits.size
      and every i, one in site.visits { is_restored(one, found.visits[i]) }
  }

  var site = Survey(found.plan)
  for habitat in found.habitats { _ = site.add_habitat(habitat) }
  for done, one in found.visits {
    invariant site.visits.size <= done

    invariant (site.visits.size == done) == found.visits[..done].all_distinct(earlier => earlier.id)
    invariant if site.visits.size == done {
      every i, kept in site.visits { is_restored(kept, found.visits[i]) }
    }

    site.restore_visit(one)
  }

  for ruling in found.rulings { site.rule(ruling) }
  if site.visits.size == found.visits.size { site } else { none }
}

spec fn is_restored(now: Visit, was: Visit) -> Bool { now == Visit { ..was, habitat: now.habitat } }
