// The field for the species that a visit found. Each chip says what it would do to the count.
import browser
import text_search
import widgets/combobox
import ../rules/lists { Typing }
import ../rules/names
import ../rules/preview { Preview, Standing }
import ../rules/plain_text

const most_offered = 6

// `known` has the names to offer, with the likeliest first. This isn't a MultiSelect, since that
// cuts a record at a comma in its brackets, and picks an option on Enter when nothing is typed.
pub view SpeciesField(edit found: List<Text>, edit typing: Typing, known: [Text], effect: Preview) {
  // Window.focus does nothing for a handler whose own chip has gone.
  var input: HTMLElement? = none

  // A backup that was edited by hand may have a record twice.
  live chips = Set.of(@found).keys().filter(record => record != @typing.corrected)
  live offered = matches(known, @typing.text, @found)

  // In the empty field no option is active, for Enter to pick, until she presses an arrow key.
  live list = combobox.choices(
    @offered,
    mode: if plain_text.tidy(@typing.text).is_empty() { :suggest } else { :auto_highlight },
    on.pick: pick(value),
  )

  fn clear() {
    @typing = Typing {}
    @list.close()
  }

  fn enter() {
    @found = @typing.entered_among(@found)
    clear()
  }

  // She may go to another window in the middle of a name, to look it up.
  fn leave() {
    if document.has_focus() { enter() }
  }

  // An option is either a known name, which is one record even with a comma in it, or her own text.
  fn pick(name: Text) {
    if not known.has(name) { return enter() }
    @found = lists.with_entered(@found, @typing.corrected, [name])
    clear()
  }

  fn correct(record: Text) {
    enter()
    @typing = Typing { text: record, corrected: record }
    @input?.focus()
  }

  fn remove(record: Text) {
    @found.retain(other => other != record)
    @list.close()
    @input?.focus()
  }

  fn take_input(text: Text) {
    @typing.text = text
    if lists.is_ended(text) { enter() } else { @list.start_over() }
  }

  // The field itself would turn line breaks into spaces, in dropped or dictated text too.
  fn take_paste(paste: TextEvent) {
    (start, end) = paste.selection else return
    whole = "{@typing.text[..start]}{paste.text}{@typing.text[end..]}"
    if not lists.is_finished_by(paste.text, whole) { return }
    paste.prevent_default()
    @typing.text = whole
    enter()
  }

  fn press_in_field(key: KeyEvent) {
    is_empty = @typing.text.is_empty()
    match key.key {
      "Enter" => if not @list.press(key) { enter() }
      "Escape" if @typing.corrected is not none => clear()
      "Backspace" if is_empty and not key.repeat => correct(@chips.last() else return)
      "ArrowLeft" if is_empty => focus_chip(@chips.size - 1)
      else => {
        _ = @list.press(key)
        return
      }
    }

    key.prevent_default()
  }

  fn press_on_chip(key: KeyEvent, position: Int, record: Text) {
    match key.key {
      "ArrowLeft" => focus_chip(max(0, position - 1))
      "ArrowRight" => focus_chip(position + 1)
      "Backspace" => correct(record)
      "Delete" => remove(record)
      else => return
    }

    key.prevent_default()
  }

  fn focus_chip(position: Int) {
    Window.focus(if 0 <= position < @chips.size { "record-{position}" } else { "species" })
  }

  <div class="species">
    <label for="species">"Species found"</label>
    <div class="multi-select">
      for position, record in @chips key record {
        // The field keeps the focus, or entering its text could move the chip before the click.
        <span class="chip" role="presentation" on.mousedown.prevent={} on.click={correct(record)}>
          <span role="button" tabindex="-1">
            {record}
            if effect.standings.get(record) is some(standing) { <Tag standing={standing}/> }
          </span>
          <button
            type="button"
            id="record-{position}"
            class="chip-remove"
            tabindex="-1"
            aria-label="Remove: {record}"
            on.click={
              event.stop_propagation()
              remove(record)
            }
            on.keydown={press_on_chip(event, position, record)}
          >
            "×"
          </button>
        </span>
      }
      <input
        id="species"
        role="combobox"
        autocomplete="off"
        placeholder="Type a name, or paste a list"
        aria-autocomplete="list"
        aria-expanded={@list.is_showing}
        aria-controls={@list.id}
        aria-activedescendant={@list.active_id}
        value={@typing.text}
        on.mount={@input = element}
        on.input={take_input(value)}
        on.paste={take_paste(event)}
        on.beforeinput={if event.text.has('\n') { take_paste(event) }}
        on.keydown={press_in_field(event)}
        on.click={@list.open()}
        on.blur={leave()}
      />
      <combobox.Listbox list={@list}>
        view row(name) { {name} }
      </combobox.Listbox>
    </div>
    <small class="muted">
      "Press Enter or a comma after each. If you couldn't name it exactly, write “Gull sp.” or “Carex sp.”."
    </small>
  </div>
}

// Enter picks the first option if anything was typed, so that's always the same record. Otherwise
// “Swift” could be saved as “Alpine swift”. After it come the known names that have a word which
// starts the same way.
fn matches(known: [Text], search: Str, found: [Text]) -> List<Text> {
  taken = found.map(written => names.record_key(written)).filter(key => key is not none)
  sought = names.record_key(search)
  if taken.has(sought) { return [] }

  start = searchable(search)
  similar = known
    .filter(name => searchable(name).contains(start))
    .first_items(most_offered + found.size)
    .list()
  typed = similar.first_where(name => names.record_key(name) == sought) else plain_text.tidy(search)
  others = similar.filter(name => name != typed and not taken.has(names.record_key(name)))
  if typed.is_empty() { others } else { [typed] + others }
}

fn searchable(name: Str) -> Text {
  " {text_search.fold(plain_text.tidy(name)).replace("-", " ")}"
}

view Tag(standing: Standing) {
  match standing {
    :known => {}
    :new_to_habitat => <small class="tag new">" new here"</small>
    :new_to_site => <small class="tag first">" new to site"</small>
    :covered(member) => <small class="tag">" covered by {member}"</small>
  }
}
