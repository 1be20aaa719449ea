// The field for the species that a visit found. Each chip says what it would do to the count.
import text_search
import widgets/combobox
import ../rules/names
import ../rules/preview { Preview, Standing }
import ../rules/visit

const most_offered = 6

// `known` has the names to offer, with the likeliest first.
pub view SpeciesField(edit found: List<Text>, known: [Text], effect: Preview) {
  var search = ""
  live offered = matches(known, @search, @found)

  <div class="species">
    <label for="species">"Species found"</label>
    <combobox.MultiSelect
      id="species"
      placeholder="Type a name, or paste a list"
      allows_custom={true}
      no_options=""
      chosen={@found.map(option)}
      options={@offered.map(option)}
      on.search={@search = value}
      on.change={
        @found = visit.distinct_names(names.rejoin_remarks(value.map(choice => choice.value)))
      }
    >
      view chip(choice) {
        {choice.label}
        if effect.standings.get(choice.value) is some(standing) { <Tag standing={standing}/> }
      }
    </combobox.MultiSelect>
    <small class="muted">
      "Press Enter or a comma after each. If you couldn't name it exactly, write “Gull sp.” or “Carex sp.”."
    </small>
  </div>
}

pub fn option(name: Text) -> combobox.Option { combobox.Option { value: name, label: name } }

// Enter picks the first option, so that's always what was typed. Otherwise “Swift” could be saved
// as “Alpine swift”. After it come the known names that have a word which starts the same way.
fn matches(known: [Text], search: Str, found: [Text]) -> List<Text> {
  taken = found.map(written => names.record_key(written))
  sought = names.record_key(search)
  if taken.has(sought) { return [] }

  start = searchable(search)
  similar = known
    .filter(name => searchable(name).contains(start))
    .first_items(most_offered + found.size)
    .list()
  typed = similar.first_where(name => names.record_key(name) == sought) else Text(search)
  visit.distinct_names([typed] + similar.filter(name => not taken.has(names.record_key(name))))
}

fn searchable(name: Str) -> Text { " {text_search.fold(names.tidy(name)).replace("-", " ")}" }

view Tag(standing: Standing) {
  match standing {
    :known => {}
    :new_to_habitat => <small class="tag new">" new here"</small>
    :new_to_site => <small class="tag first">" new to site"</small>
    :covered(member) => <small class="tag">" covered by {member}"</small>
  }
}
