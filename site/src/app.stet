import icons { Icon }
import page
import site
import widgets/dialog
import widgets/tabs
import widgets/toasts
import ./rules/draft { Draft }
import ./sites
import ./today
import ./views/backups { StorageWarning }
import ./views/overview { Overview }
import ./views/report_page { ReportPage }
import ./views/site_menu { NewSiteForm, SiteMenu }
import ./views/species_list { SpeciesList }
import ./views/type_picker { TypePicker }
import ./views/visit_form { VisitForm }
import ./views/visit_log { VisitLog }

const config = site.Config { base: "./" }

table Screen | label: Str | follows_type: Bool {
  overview   | "Overview" | true
  visits     | "Visits"   | true
  species    | "Species"  | false
  report     | "Report"   | true
}

// A site is never deleted without her saying yes.
claim before sites.delete(_) { dialog.confirm returned true }

view Page() {
  // The key closes any form if its site goes away, so that nothing is saved to the wrong one.
  if not sites.is_loading { <Workspace key={sites.open_id}/> }
  <dialog.ConfirmDialog/>
  <toasts.ToastList/>
}

view Workspace() {
  var screen = Screen.overview
  var new_visit: Draft? = none
  var is_starting_site = false
  var chosen_type: Text? = none
  live shown = sites.results.narrowed_to(@chosen_type)
  live viewed_type = @shown.only_type()?.type_id
  live has_picker = @shown.site_has_several_types and @screen.follows_type

  fn start_visit() {
    type_id = if @has_picker or not @shown.site_has_several_types { @viewed_type } else { none }
    @new_visit = Draft { id: page.uuid(), type_id: type_id else "", date: today.date }
  }

  <header class="bar">
    <span class="name"><Icon name={icons.sprout}/>"Have We Surveyed Enough?"</span>
    <SiteMenu on.start={@is_starting_site = true}/>
    <button class="primary" on.click={start_visit()}>
      <Icon name={icons.plus}/>
      "Log a visit"
    </button>
  </header>
  <main>
    if sites.is_example {
      <p class="example">
        "This is an invented site to try things on. "
        <button class="link" on.click={@is_starting_site = true}>"Start your own"</button>
      </p>
    }
    <tabs.Tabs
      id="screens"
      aria-label="Screens"
      items={Screen.all}
      selected={@screen}
      on.select={@screen = value}
    >
      view label(tab) { {tab.label} }
    </tabs.Tabs>
    <tabs.Panel id="screens" class="screen">
      <StorageWarning/>
      if @has_picker {
        <TypePicker
          types={sites.open.types}
          chosen={@viewed_type}
          on.choose={@chosen_type = value}
        />
      }
      match @screen {
        :overview => <Overview results={@shown}/>
        :visits => <VisitLog results={@shown}/>
        :species => <SpeciesList/>
        :report => <ReportPage results={@shown}/>
      }
    </tabs.Panel>
  </main>
  if @is_starting_site { <NewSiteForm on.close={@is_starting_site = false}/> }
  if @new_visit is some(blank) {
    <VisitForm title="Log a visit" initial={blank} on.close={@new_visit = none}/>
  }
}
