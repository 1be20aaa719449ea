// The menu that switches between sites, and starts, changes and deletes them.
import icons { Icon }
import widgets/dialog
import widgets/menus
import ../rules/survey { Plan, Survey }
import ../rules/wording
import ../sites
import ./backups { Backups }
import ./site_form { SiteForm }

pub view SiteMenu(on.start) {
  var is_editing = false
  var is_backing_up = false

  <menus.Menu aria-label="Sites" class="site">
    view label() {
      <Icon name={icons.map_pin}/>
      <span class="title">{sites.open.title}</span>
      <Icon name={icons.chevron_down}/>
    }
    for choice in sites.choices {
      <menus.RadioItem checked={choice.id == sites.open_id} on.click={sites.choose(choice.id)}>
        {choice.title}
      </menus.RadioItem>
    }
    <hr/>
    <menus.MenuItem on.click={on.start()}><Icon name={icons.plus}/>"New site"</menus.MenuItem>
    <menus.MenuItem on.click={@is_editing = true}>
      <Icon name={icons.settings_2}/>"Habitats and surveys"
    </menus.MenuItem>
    <menus.MenuItem on.click={@is_backing_up = true}>
      <Icon name={icons.archive}/>"Backups"
    </menus.MenuItem>
    <menus.MenuItem on.click={ask_to_delete()}>
      <Icon name={icons.trash_2}/>
      if sites.is_example { "Reset the example" } else { "Delete this site" }
    </menus.MenuItem>
  </menus.Menu>
  if @is_backing_up { <Backups on.close={@is_backing_up = false}/> }
  if @is_editing {
    <SiteForm
      title="Habitats and surveys"
      site={sites.open}
      on.save={
        sites.change(sites.open_id, site => site = copy value)
        @is_editing = false
      }
      on.close={@is_editing = false}
    />
  }
}

pub view NewSiteForm(on.close) {
  // Opening the new site takes this form away.
  <SiteForm
    title="New site"
    site={Survey(Plan { title: "" })}
    on.save={sites.add(value)}
    on.close={on.close()}
  />
}

action ask_to_delete() {
  skip if running

  id = copy sites.open_id
  (verb, detail) = if sites.is_example {
    ("Reset", Text("Any changes that you've made to it will be lost."))
  } else {
    ("Delete", "This erases {wording.visits(sites.open.visits.size)}, and can't be undone.")
  }

  question = "{verb} {sites.open.title}?"
  if await dialog.confirm(question, detail: detail, accept: verb, is_destructive: true) {
    sites.delete(id)
  }
}
