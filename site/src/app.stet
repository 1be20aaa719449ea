import icons { Icon }
import page
import site
import widgets/dialog
import widgets/tabs
import widgets/toasts
import ./rules/draft { Draft }
import ./sites
import ./today
import ./views/overview { Overview }
import ./views/report_page { ReportPage }
import ./views/species_list { SpeciesList }
import ./views/visit_form { VisitForm }
import ./views/visit_log { VisitLog }

const config = site.Config { base: "./" }

table Screen | label: Str {
  overview   | "Overview"
  visits     | "Visits"
  species    | "Species"
  report     | "Report"
}

view Page() {
  // The key closes any form if its site goes away, so that nothing is saved to the wrong one.
  if not sites.is_loading { <Workspace key={sites.open_id}/> }
  <dialog.ConfirmDialog/>
  <toasts.ToastList/>
}

view Workspace() {
  var screen = Screen.overview
  var new_visit: Draft? = none

  <header class="bar">
    <span class="name"><Icon name={icons.sprout}/>"Have We Surveyed Enough?"</span>
    <button class="primary log" on.click={@new_visit = Draft { id: page.uuid(), date: today.date }}>
      <Icon name={icons.plus}/>
      "Log a visit"
    </button>
  </header>
  <main>
    <tabs.Tabs
      id="screens"
      aria-label="Screens"
      items={Screen.all}
      selected={@screen}
      on.select={@screen = value}
    >
      view label(tab) { {tab.label} }
    </tabs.Tabs>
    <tabs.Panel id="screens" class="screen">
      match @screen {
        :overview => <Overview/>
        :visits => <VisitLog/>
        :species => <SpeciesList/>
        :report => <ReportPage results={sites.results}/>
      }
    </tabs.Panel>
  </main>
  if @new_visit is some(blank) {
    <VisitForm title="Log a visit" initial={blank} on.close={@new_visit = none}/>
  }
}
