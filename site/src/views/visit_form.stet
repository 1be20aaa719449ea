// The dialog in which a visit is logged or corrected.
import text_search
import widgets/combobox
import widgets/dialog
import widgets/toasts
import ../rules/analysis { Analysis }
import ../rules/draft { Draft, Problem }
import ../rules/names
import ../rules/preview { Preview }
import ../rules/visit { Sky, Wind }
import ../sites
import ../today
import ./species_field { SpeciesField }
import ./unsaved { Unsaved }

pub view VisitForm(title: Str, initial: Draft, on.close) {
  var entry = initial
  var problem: Problem? = none
  live effect = Preview.of(
    sites.results.catalog,
    sites.open,
    @entry.id,
    sites.open.types[0].id,
    @entry.habitat,
    @entry.found,
  )

  fn save() {
    finished = @entry.caught_up(initial, sites.open.visits).finish(today.date) catch refusal {
      @problem = refusal
      return
    }

    sites.change(sites.open_id, site => site.save_visit(finished))
    toasts.show("The visit to {finished.habitat} is logged.", kind: :success)
    on.close()
  }

  action leave() {
    skip if running

    if @entry == initial or await confirm_discard() { await on.close() }
  }

  <dialog.Dialog aria-label={title} class="visit-form" on.close={leave()}>
    <form novalidate on.submit={save()} on.input={@problem = none}>
      <h2>{title}</h2>
      // Enter ends a name or a habitat, so one press too many mustn't log a half-entered visit.
      <div
        class="stack"
        role="presentation"
        on.keydown.enter={if event.in_text_field { event.prevent_default() }}
      >
        <Effort entry={edit @entry}/>
        <Weather entry={edit @entry}/>
        <SpeciesField
          found={edit @entry.found}
          known={known_names(sites.results.types[0], @entry.habitat)}
          effect={@effect}
        />
      </div>
      <p class="effect" role="status">{describe(@entry.found.size, @effect.gained)}</p>
      for written in @effect.vague_that_count() {
        <small class="muted">
          "“{written}” counts as a species, since no member of its group is known to be in this habitat. If one is, say so under Species."
        </small>
      }
      <label>"Notes" <textarea value={edit @entry.notes}></textarea></label>
      if @problem is some(refusal) { <p class="alert danger" role="alert">{refusal.message}</p> }
      <footer>
        <button type="button" on.click={leave()}>"Cancel"</button>
        <button class="primary">"Save visit"</button>
      </footer>
    </form>
  </dialog.Dialog>
  if @entry != initial { <Unsaved/> }
}

fn confirm_discard() -> Bool {
  await dialog.confirm(
    "Discard what you've entered?",
    accept: "Discard",
    decline: "Keep editing",
    is_destructive: true,
  )
}

view Effort(edit entry: Draft) {
  live offered =
    sites.open.habitats.filter(habitat => text_search.contains(habitat, @entry.habitat.trim()))

  <div class="fields">
    <div class="habitat">
      <label for="habitat">"Habitat"</label>
      <combobox.Combobox
        id="habitat"
        placeholder="Pick one, or name a new one"
        no_options="This will be a new habitat."
        text={@entry.habitat}
        options={@offered}
        on.input={@entry.habitat = value}
        on.pick={@entry.habitat = value}
      >
        view row(habitat) { {habitat} }
      </combobox.Combobox>
    </div>
    <label>"Date" <input type="date" max="{today.date}" value={edit @entry.date}/></label>
    <label>"Minutes spent" <input inputmode="numeric" value={edit @entry.minutes}/></label>
  </div>
}

view Weather(edit entry: Draft) {
  <div class="fields">
    <label>
      "Sky"
      <select value={edit @entry.sky}>
        for sky in Sky.all { <option value={sky.name}>{sky.label}</option> }
      </select>
    </label>
    <label>
      "Wind"
      <select value={edit @entry.wind}>
        for wind in Wind.all { <option value={wind.name}>{wind.label}</option> }
      </select>
    </label>
    <label>"Temperature, °C" <input placeholder="Optional" value={edit @entry.celsius}/></label>
  </div>
}

// Every name on the site, with those most often recorded in this habitat first.
fn known_names(results: Analysis, habitat: Str) -> List<Text> {
  title = results.habitats.map(it => it.title()).first_where(it => names.are_alike(it, habitat))
  here = results.coverage_of(title).progress.tally
  results.catalog.taxa.values()
    .sorted_by(taxon => (-here.visits_with(taxon), taxon.name.key[..]))
    .map(taxon => results.catalog.label(taxon))
}

fn describe(records: Int, gained: Int) -> Text {
  if records == 0 {
    return "Found nothing? Save the visit anyway, since it still counts as effort."
  }

  added = if gained > 0 { "{gained}" } else { "no" }
  "{records.with_noun("record", "records")}, adding {added} species to this habitat."
}
