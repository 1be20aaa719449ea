// The sites that are saved in this browser, and the one that's open in this tab.
import json
import page
import storage
import text_search
import ./rules/results { Results }
import ./rules/survey { Survey }

const first_example_id = "example"
const example_json: [u8] = embed "example.json"
const last_open_key = "last-open-site"

live saved = storage.records<Survey>("sites")
live fresh_example = json.decode<Survey>(example_json) catch _ { panic("the example is damaged") }
live example_id = example_id_beside(@saved.unreadable)
live example = @saved.all.get(@example_id) else @fresh_example

// Each tab has its own choice, so that another tab can't switch sites under a half-filled form.
var chosen_id = Storage.get(:local, last_open_key) else first_example_id

pub live is_loading = @saved.is_loading
pub live is_unavailable = @saved.is_unavailable
pub live unreadable_count = @saved.unreadable.size
pub live open_id = if @saved.all.has(@chosen_id) { @chosen_id } else { @example_id }
pub live is_example = @open_id == @example_id
pub live open = (@saved.all.get(@open_id) else @example).up_to_date()
pub live results = Results.of(@open)

pub data Choice { key id: Text, title: Text }

// Her own sites in alphabetical order, and then the example.
pub live choices = own_choices(@saved.all, @example_id)
  + [Choice { id: @example_id, title: "{@example.title} (example)" }]

// A copy of the example that can't be read keeps its place, so the example moves on to another.
fn example_id_beside(unreadable: [Text]) -> Text {
  claim not unreadable.has(result)

  var id = Text(first_example_id), number = 1
  while unreadable.has(id) {
    number += 1
    id = "{first_example_id}-{number}"
  }

  id
}

fn own_choices(all: Map<Text, Survey>, left_out: Str) -> List<Choice> {
  all
    .filter_map((id, site) => if id == left_out { none } else { Choice { id, title: site.title } })
    .sorted_by(choice => text_search.fold(choice.title))
}

// Changes a site and saves it. If the change fails, nothing is saved. The example is only saved
// once it has been changed.
pub fn change<E>(id: Str, make_change: fn(edit Survey) fails E) fails E {
  if id != @example_id and not @saved.all.has(id) { return }
  var changed = (@saved.all.get(id) else @example).up_to_date()
  make_change(edit changed)
  @saved.set(id, changed)
}

pub fn choose(id: Str) {
  @chosen_id = id

  // If this can't be saved, the only loss is that the page next opens on another site.
  _ = Storage.set(:local, last_open_key, id)
}

// Saves a new site, and opens it.
pub fn add(take site: Survey) {
  id = page.uuid()
  @saved.set(id, site)
  choose(id)
}

// Deleting the example puts it back as it came.
pub fn delete(id: Str) { @saved.remove(id) }
