// The dialog in which a visit is logged or corrected.
import text_search
import widgets/combobox
import widgets/dialog
import widgets/toasts
import ../rules/analysis { Analysis }
import ../rules/draft { Draft, Problem }
import ../rules/lists { Typing }
import ../rules/preview { Preview }
import ../rules/visit { Sky, Wind }
import ../rules/wording { for_type }
import ../sites
import ../today
import ./species_field { SpeciesField }
import ./unsaved { Unsaved }
import ../rules/plain_text

pub view VisitForm(title: Str, initial: Draft, on.close) {
  var entry = initial
  var typing = Typing {}
  var problem: Problem? = none

  // What's left in the species field belongs to the visit too.
  live whole = Draft { ..@entry, found: @typing.entered_among(@entry.found) }
  live of_type = sites.results.types.first_where(it => it.type_id == @entry.type_id)

  // There's nothing to say of a name until the visit has a type.
  live effect = if @of_type is none {
    Preview { standings: Map(), gained: 0 }
  } else {
    Preview.of(
      sites.results.catalog, sites.open, @entry.id, @entry.type_id, @entry.habitat, @entry.found,
    )
  }

  fn save() {
    merged = @whole.caught_up(initial, sites.open.visits)
    finished = merged.finish(today.date, sites.open.types) catch refusal {
      @problem = refusal
      return
    }

    sites.change(sites.open_id, site => site.save_visit(finished))
    toasts.show("The visit to {finished.habitat} is logged.", kind: :success)
    on.close()
  }

  action leave() {
    skip if running

    if @whole == initial or await confirm_discard() { await on.close() }
  }

  <dialog.Dialog aria-label={title} class="visit-form" on.close={leave()}>
    <form novalidate on.submit={save()} on.input={@problem = none}>
      <h2>{title}</h2>
      // Enter ends a name or a habitat, so one press too many mustn't log a half-entered visit.
      <div
        class="stack"
        role="presentation"
        on.keydown.enter={if event.in_text_field { event.prevent_default() }}
      >
        if sites.results.site_has_several_types or @of_type is none {
          <TypeField entry={edit @entry}/>
        }
        <Effort entry={edit @entry}/>
        <Weather entry={edit @entry}/>
        <SpeciesField
          found={edit @entry.found}
          typing={edit @typing}
          known={known_names(@of_type, @entry.habitat)}
          effect={@effect}
        />
      </div>
      <p class="effect" role="status">{describe(@entry.found.size, @effect.gained, @of_type)}</p>
      for written in @effect.vague_that_count() {
        <small class="muted">
          "“{written}” counts as a species, since no member of its group is known to be in this habitat{for_type(@of_type?.shown_name)}. If one is, say so under Species."
        </small>
      }
      <label>"Notes" <textarea value={edit @entry.notes}></textarea></label>
      if @problem is some(refusal) { <p class="alert danger" role="alert">{refusal.message}</p> }
      // If the species field lost the focus, its new chip could move a button from under the click.
      <footer role="presentation" on.mousedown.prevent={}>
        <button type="button" on.click={leave()}>"Cancel"</button>
        <button class="primary">"Save visit"</button>
      </footer>
    </form>
  </dialog.Dialog>
  if @whole != initial { <Unsaved/> }
}

fn confirm_discard() -> Bool {
  await dialog.confirm(
    "Discard what you've entered?",
    accept: "Discard",
    decline: "Keep editing",
    is_destructive: true,
  )
}

view TypeField(edit entry: Draft) {
  live chosen = sites.open.types.first_where(it => it.id == @entry.type_id)
  live habitat = sites.open.habitat_named(@entry.habitat)

  <label>
    "Survey type"
    <select aria-label="Survey type" value={edit @entry.type_id}>
      if @chosen is none { <option value={@entry.type_id}>"Choose one"</option> }
      for it in sites.open.types { <option value={it.id}>{it.name}</option> }
    </select>
    if @chosen is some(it) and not it.covers(@habitat) {
      <small>"{@habitat} was taken out of {it.name}. Saving this visit puts it back."</small>
    }
  </label>
}

view Effort(edit entry: Draft) {
  live offered =
    sites.open.habitats.filter(habitat => text_search.contains(habitat, @entry.habitat.trim()))

  <div class="fields">
    <div class="habitat">
      <label for="habitat">"Habitat"</label>
      <combobox.Combobox
        id="habitat"
        placeholder="Pick one, or name a new one"
        no_options="This will be a new habitat."
        text={@entry.habitat}
        options={@offered}
        on.input={@entry.habitat = value}
        on.pick={@entry.habitat = value}
      >
        view row(habitat) { {habitat} }
      </combobox.Combobox>
    </div>
    <label>"Date" <input type="date" max="{today.date}" value={edit @entry.date}/></label>
    <label>"Minutes spent" <input inputmode="numeric" value={edit @entry.minutes}/></label>
  </div>
}

view Weather(edit entry: Draft) {
  <div class="fields">
    <label>
      "Sky"
      <select value={edit @entry.sky}>
        for sky in Sky.all { <option value={sky.name}>{sky.label}</option> }
      </select>
    </label>
    <label>
      "Wind"
      <select value={edit @entry.wind}>
        for wind in Wind.all { <option value={wind.name}>{wind.label}</option> }
      </select>
    </label>
    <label>"Temperature, °C" <input placeholder="Optional" value={edit @entry.celsius}/></label>
  </div>
}

// Every name on the site, with those that this type has most often recorded in this habitat first.
fn known_names(of_type: read Analysis?, habitat: Str) -> List<Text> {
  catalog = sites.results.catalog
  here = if of_type is some(analysis) {
    title =
      analysis.habitats.map(it => it.title()).first_where(it => plain_text.are_alike(it, habitat))
    analysis.coverage_of(title).progress.tally
  } else {
    sites.results.pooled.tally
  }

  catalog.taxa.values()
    .sorted_by(taxon => (-here.visits_with(taxon), Str(catalog.words[taxon.name])))
    .map(taxon => catalog.label(taxon))
}

fn describe(records: Int, gained: Int, of_type: read Analysis?) -> Text {
  if records == 0 {
    return "Found nothing? Save the visit anyway, since it still counts as effort."
  }

  if of_type is none { return "Choose the survey type to see what this visit adds." }
  added = if gained > 0 { "{gained}" } else { "no" }
  "{records.with_noun("record", "records")}, adding {added} species to this habitat{for_type(of_type?.shown_name)}."
}
