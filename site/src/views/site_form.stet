// The dialog in which a site is started, or its habitats and survey types are changed.
import icons { Icon }
import page
import widgets/dialog
import ../rules/seasons { Hemisphere, Season }
import ../rules/setup { HabitatLine, Problem, Setup, TypeLine }
import ../rules/survey { Survey }
import ../rules/survey_types { Fault, shown_among }
import ../rules/wording
import ./unsaved { Unsaved }

pub view SiteForm(title: Str, site: Survey, on.save: Survey, on.close) {
  var opened = Setup.of(site)
  var entry = Setup.of(site)
  var problem: Problem? = none

  fn save() {
    changed = @entry.caught_up(@opened, site).applied_to(site) catch refusal {
      @problem = refusal
      return
    }

    on.save(changed)
  }

  <dialog.AlertDialog aria-label={title} class="site-form" on.close={on.close()}>
    <form on.submit={save()} on.input={@problem = none}>
      <h2>{title}</h2>
      <label>"Site name" <input value={edit @entry.title}/></label>
      <HabitatLines entry={edit @entry} site={site}/>
      <select aria-label="Hemisphere" value={edit @entry.hemisphere}>
        <option value={Hemisphere.northern.name}>
          "Northern hemisphere: spring is March to May"
        </option>
        <option value={Hemisphere.southern.name}>
          "Southern hemisphere: spring is September to November"
        </option>
      </select>
      <TypeLines entry={edit @entry} site={site}/>
      if @problem is some(refusal) {
        <p class="alert danger" role="alert">{refusal.message()}</p>
      }
      <footer>
        <button type="button" on.click={on.close()}>"Cancel"</button>
        <button class="primary">"Save site"</button>
      </footer>
    </form>
  </dialog.AlertDialog>
  if @entry != @opened { <Unsaved/> }
}

view HabitatLines(edit entry: Setup, site: Survey) {
  var newest: Int? = none

  <fieldset class="lines" tabindex="-1">
    <legend>"Habitats"</legend>
    for i, line in @entry.habitats {
      is_visited = site.visits.any(one => one.habitat == line.was)
      <div class="line">
        <input
          aria-label="Habitat {i + 1}"
          autofocus={@newest == line.id}
          value={edit @entry.habitats[i].name}
        />
        <button
          type="button"
          class="ghost icon"
          aria-label="Remove habitat {i + 1}"
          disabled={is_visited}
          on.click={@entry.remove_line(line)}
        >
          <Icon name={icons.x}/>
        </button>
      </div>
    }
    <button type="button" class="small" on.click={@newest = @entry.add_line()}>
      <Icon name={icons.plus}/>"Add a habitat"
    </button>
    <small class="muted">
      "List those you haven't visited yet too. One that has visits can't be removed."
    </small>
  </fieldset>
}

view TypeLines(edit entry: Setup, site: Survey) {
  var newest: Text? = none
  var unremoved: (Text, Fault)? = none

  fn add() {
    id = page.uuid()
    @entry.add_type(id)
    @newest = id
    @unremoved = none
  }

  fn remove(line: TypeLine) {
    @unremoved = none
    @entry.remove_type(line, site) catch fault { @unremoved = (line.id, fault) }
  }

  <fieldset class="lines" tabindex="-1" on.input={@unremoved = none}>
    <legend>"Survey types"</legend>
    for i, line in @entry.types {
      <div class="survey-type" role="group" aria-label={line.title()}>
        <div class="line">
          <input
            aria-label="Survey type {i + 1}"
            placeholder="Such as Birds"
            autofocus={@newest == line.id}
            value={edit @entry.types[i].name}
          />
          <button
            type="button"
            class="ghost icon"
            aria-label="Remove survey type {i + 1}"
            on.click={remove(line)}
          >
            <Icon name={icons.x}/>
          </button>
        </div>
        if @unremoved is some((id, fault)) and id == line.id {
          <p class="alert danger" role="alert">{fault.message()}</p>
        }
        <TypePlan
          line={edit @entry.types[i]}
          habitats={@entry.habitats.filter(habitat => not habitat.name.is_blank())}
          type_count={@entry.types.size}
        />
      </div>
    }
    <button type="button" class="small" on.click={add()}>
      <Icon name={icons.plus}/>"Add a survey type"
    </button>
    <small class="muted">
      "Give birds, bats or plants a type of their own, and each is judged on its own visits."
    </small>
  </fieldset>
}

view TypePlan(edit line: TypeLine, habitats: [HabitatLine], type_count: Int) {
  live whose = wording.for_type(shown_among(type_count, @line.title()))

  <fieldset>
    <legend>"Seasons in which each habitat needs a visit"</legend>
    <div class="row">
      for season in Season.all {
        <label>
          <input
            type="checkbox"
            aria-label="{season.label}{@whose}"
            checked={@line.seasons.has(season)}
            on.change={@line.choose_season(season, checked)}
          />
          {season.label}
        </label>
      }
    </div>
  </fieldset>

  // An only type has to cover every habitat, so there's nothing to choose once it does.
  if not habitats.is_empty() and not (type_count == 1 and @line.left_out.is_empty()) {
    <fieldset>
      <legend>"Habitats that it covers"</legend>
      <div class="row">
        for habitat in habitats {
          <label>
            <input
              type="checkbox"
              aria-label="{habitat.name}{@whose}"
              checked={not @line.left_out.has(habitat.id)}
              on.change={@line.choose_habitat(habitat.id, checked)}
            />
            {habitat.name}
          </label>
        }
      </div>
    </fieldset>
  }
  <label>
    <span>"Enough is " <strong>"{@line.target}%"</strong> " of the estimated total"</span>
    <input type="range" aria-label="Target{@whose}" min="50" max="99" value={edit @line.target}/>
  </label>
  <label class="limit">
    "Most species possible"
    <input
      inputmode="numeric"
      aria-label="Most species possible{@whose}"
      placeholder="No limit"
      value={edit @line.species_limit}
    />
  </label>
}
