// A site as a file, which can be kept safe or moved to another device.
import json
import ./survey { Plan, Survey }
import ./survey_types { SurveyType }
import ./visit { Visit }
import ./plain_text

pub fn write(site: Survey) -> Text { json.encode(site) }

// A file may have been edited by hand, so its habitats, types and rulings are added afresh. Returns
// none if it isn't a backup, if the site's form would refuse its types, or if a visit would be lost
// because two have the same id.
pub fn restore(text: Str) -> Survey? {
  found = (try json.try_decode<Survey>(text)).up_to_date()
  refilled(try emptied(found), found)
}

// The site with its habitats and its types, but no visits or rulings yet.
fn emptied(found: Survey) -> Survey? {
  claim if result is some(site) { is_set_up_as(site, found) and site.visits.is_empty() }

  // So it's never a site from before there were types that's refused here.
  claim if found.types is [only]
      and only.left_out.is_empty()
      and not plain_text.tidy(only.name).is_empty() {
    result is not none
  }

  var site = Survey(Plan { title: found.title, hemisphere: found.hemisphere })
  for habitat in found.habitats { _ = site.add_habitat(habitat) }
  types = found.types.map(it => SurveyType {
    ..it,
    left_out: it.left_out.map(habitat => site.habitat_named(habitat)),
  })

  site.set_types(types) catch _ { return none }
  site
}

spec fn is_set_up_as(site: Survey, found: Survey) -> Bool {
  site.title == found.title
    and site.hemisphere == found.hemisphere
    and site.types.size == found.types.size
    and every i, it in site.types { it == SurveyType { ..found.types[i], left_out: it.left_out } }
}

fn refilled(take site: Survey, found: Survey) -> Survey? {
  proved require is_set_up_as(site, found) and site.visits.is_empty()
  claim (result is none) == not found.visits.all_distinct(one => one.id)
  claim if result is some(restored) {
    is_set_up_as(restored, found)
      and restored.visits.size == found.visits.size
      and every i, one in restored.visits { is_restored(one, found.visits[i]) }
  }

  for done, one in found.visits {
    invariant site.visits.size <= done

    invariant (site.visits.size == done) == found.visits[..done].all_distinct(earlier => earlier.id)
    invariant if site.visits.size == done {
      every i, kept in site.visits { is_restored(kept, found.visits[i]) }
    }

    site.put_visit(one)
  }

  for ruling in found.rulings { site.rule(ruling) }
  if site.visits.size == found.visits.size { site } else { none }
}

spec fn is_restored(now: Visit, was: Visit) -> Bool { now == Visit { ..was, habitat: now.habitat } }
