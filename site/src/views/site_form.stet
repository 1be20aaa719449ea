// The dialog in which a site is started, or its plan and habitats are changed.
import icons { Icon }
import widgets/dialog
import ../rules/seasons { Hemisphere, Season }
import ../rules/setup { Problem, Setup }
import ../rules/survey { Survey }
import ./unsaved { Unsaved }

pub view SiteForm(title: Str, site: Survey, on.save: Survey, on.close) {
  var opened = Setup.of(site)
  var entry = Setup.of(site)
  var problem: Problem? = none

  fn save() {
    changed = @entry.caught_up(@opened, site.plan_for(site.types[0]))
        .applied_to(site) catch refusal {
      @problem = refusal
      return
    }

    on.save(changed)
  }

  <dialog.AlertDialog aria-label={title} class="site-form" on.close={on.close()}>
    <form on.submit={save()} on.input={@problem = none}>
      <h2>{title}</h2>
      <label>"Site name" <input value={edit @entry.title}/></label>
      <HabitatLines entry={edit @entry} site={site}/>
      <Seasons entry={edit @entry}/>
      <label>
        <span>"Enough is " <strong>"{@entry.target}%"</strong> " of the estimated total"</span>
        <input type="range" aria-label="Target" min="50" max="99" value={edit @entry.target}/>
      </label>
      if @problem is some(refusal) { <p class="alert danger" role="alert">{refusal.message}</p> }
      <footer>
        <button type="button" on.click={on.close()}>"Cancel"</button>
        <button class="primary">"Save site"</button>
      </footer>
    </form>
  </dialog.AlertDialog>
  if @entry != @opened { <Unsaved/> }
}

view HabitatLines(edit entry: Setup, site: Survey) {
  var newest: Int? = none

  <fieldset class="lines" tabindex="-1">
    <legend>"Habitats"</legend>
    for i, line in @entry.habitats {
      is_visited = site.visits.any(one => one.habitat == line.was)
      <div class="line">
        <input
          aria-label="Habitat {i + 1}"
          autofocus={@newest == line.id}
          value={edit @entry.habitats[i].name}
        />
        <button
          type="button"
          class="ghost icon"
          aria-label="Remove habitat {i + 1}"
          disabled={is_visited}
          on.click={@entry.remove_line(line)}
        >
          <Icon name={icons.x}/>
        </button>
      </div>
    }
    <button type="button" class="small" on.click={@newest = @entry.add_line()}>
      <Icon name={icons.plus}/>"Add a habitat"
    </button>
    <small class="muted">
      "List those you haven't visited yet too. One that has visits can't be removed."
    </small>
  </fieldset>
}

view Seasons(edit entry: Setup) {
  <fieldset>
    <legend>"Seasons in which each habitat needs a visit"</legend>
    <div class="row">
      for season in Season.all {
        <label>
          <input
            type="checkbox"
            checked={@entry.seasons.has(season)}
            on.change={@entry.choose_season(season, checked)}
          />
          {season.label}
        </label>
      }
    </div>
    <select aria-label="Hemisphere" value={edit @entry.hemisphere}>
      <option value={Hemisphere.northern.name}>
        "Northern hemisphere: spring is March to May"
      </option>
      <option value={Hemisphere.southern.name}>
        "Southern hemisphere: spring is September to November"
      </option>
    </select>
  </fieldset>
}
