// The field for the species that a visit found. Each chip says what it would do to the count.
import text_search
import widgets/combobox
import ../rules/lists
import ../rules/names
import ../rules/preview { Preview, Standing }

const most_offered = 6

// `known` has the names to offer, with the likeliest first.
pub view SpeciesField(edit found: List<Text>, known: [Text], effect: Preview) {
  var search = ""
  live offered = matches(known, @search, @found)

  // The records and the text that the field had before it last took some in.
  var earlier_found = List<Text>()
  var earlier_search = ""

  fn take_choices(choices: [combobox.Option]) {
    chosen = choices.map(choice => names.tidy(choice.value))
    @earlier_found = @found.filter(record => chosen.has(names.tidy(record)))

    // The field cuts nothing after a quote, which here is more likely to be a mark for inches.
    pieces = chosen.flat_map(text => {
      if text.has('"') and not @found.has(text) { lists.pieces_of(text) } else { [text].list() }
    })

    @found = lists.records_in(pieces)
  }

  // The field has just taken this list in, but left out each piece that it had seen before, such as
  // a second "adult)". So it's read again whole. If it has a quote, the field may not have taken
  // it.
  fn reread_paste(pasted: Str, selection: (Int, Int)?) {
    if not lists.has_separator(pasted) or "{@search}{pasted}".has('"') { return }
    (start, end) = selection else return
    list = "{@earlier_search[..start]}{pasted}{@earlier_search[end..]}"
    @found = lists.records_in(@earlier_found + lists.pieces_of(list))
  }

  <div class="species">
    <label for="species">"Species found"</label>
    <combobox.MultiSelect
      id="species"
      placeholder="Type a name, or paste a list"
      allows_custom={true}
      no_options=""
      chosen={chips(@found)}
      options={@offered.map(option)}
      on.search={
        @earlier_found = copy @found
        @earlier_search = copy @search
        @search = value
      }
      on.change={take_choices(value)}
      on.paste={reread_paste(event.text, event.selection)}
    >
      view chip(choice) {
        {choice.label}
        if effect.standings.get(choice.label) is some(standing) { <Tag standing={standing}/> }
      }
    </combobox.MultiSelect>
    <small class="muted">
      "Press Enter or a comma after each. If you couldn't name it exactly, write “Gull sp.” or “Carex sp.”."
    </small>
  </div>
}

pub fn option(name: Text) -> combobox.Option { combobox.Option { value: name, label: name } }

// The field ignores a piece that's the value of a chip. So while a bracket is open the earlier
// chips have a space after theirs, and "Jay" can be both a record and a word in "Owl sp. (by Wren,
// Jay, x2)".
fn chips(found: [Text]) -> List<combobox.Option> {
  open = lists.last_unclosed(found) else 0

  // A backup that was edited by hand may have a record twice.
  Set.of(found[..open]).keys().map(name => combobox.Option { value: "{name} ", label: name })
    + Set.of(found[open..]).keys().map(option)
}

// Enter picks the first option, so that's always what was typed. Otherwise “Swift” could be saved
// as “Alpine swift”. After it come the known names that have a word which starts the same way.
fn matches(known: [Text], search: Str, found: [Text]) -> List<Text> {
  taken = found.map(written => names.record_key(written)).filter(key => key is not none)
  sought = names.record_key(search)
  if taken.has(sought) { return [] }

  start = searchable(search)
  similar = known
    .filter(name => searchable(name).contains(start))
    .first_items(most_offered + found.size)
    .list()
  typed = similar.first_where(name => names.record_key(name) == sought) else names.tidy(search)
  others = similar.filter(name => name != typed and not taken.has(names.record_key(name)))
  if typed.is_empty() { others } else { [typed] + others }
}

fn searchable(name: Str) -> Text { " {text_search.fold(names.tidy(name)).replace("-", " ")}" }

view Tag(standing: Standing) {
  match standing {
    :known => {}
    :new_to_habitat => <small class="tag new">" new here"</small>
    :new_to_site => <small class="tag first">" new to site"</small>
    :covered(member) => <small class="tag">" covered by {member}"</small>
  }
}
