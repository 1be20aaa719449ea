// The list of visits, where each can be corrected, deleted or moved to another survey type.
import fields
import icons { Icon }
import locale
import time
import extra/data_table { DataTable }
import widgets/menus
import widgets/toasts
import ../rules/analysis { Analysis }
import ../rules/draft { Draft }
import ../rules/results { Results }
import ../rules/survey_types { SurveyType }
import ../rules/visit { Visit }
import ../rules/wording
import ../sites
import ./visit_form { VisitForm }

// `gained` is what the visit added to its type's count in its habitat. One that `is_empty` may have
// a "nil".
data LogRow {
  id: Text,
  date: time.Date,
  survey: Text,
  shown_name: Text?,
  habitat: Text,
  minutes: Int,
  conditions: Text,
  found: Text,
  is_empty: Bool,
  notes: Text,
  gained: Int,
}

LogRow is fields.Fields

fn rows_of(analysis: Analysis) -> List<LogRow> {
  analysis.habitats.flat_map(coverage => coverage.progress.steps).map(step => {
    logged = step.sample.visit
    LogRow {
      id: logged.id,
      date: logged.date,
      survey: analysis.name,
      shown_name: analysis.shown_name,
      habitat: logged.habitat,
      minutes: logged.minutes,
      conditions: logged.conditions.describe(),
      found: logged.found.join(", "),
      is_empty: step.sample.found.is_empty(),
      notes: logged.notes,
      gained: step.gained,
    }
  })
}

fn find_visit(id: Str) -> Visit? { sites.open.visits.first_where(one => one.id == id) }

action delete(id: Text) {
  overlap if running

  deletion = sites.open.deletion_of(id) else return
  site_id = copy sites.open_id
  sites.change(site_id, site => site.remove_visit(id))
  if await toasts.show_with_button("The visit to {deletion.visit.habitat} is deleted.", "Undo") {
    sites.change(site_id, site => site.undo(deletion))
  }
}

pub view VisitLog(results: Results) {
  var edited: Draft? = none
  live columns = [
    data_table.column("date", "Date"),
    data_table.column("survey", "Survey"),
    data_table.column("habitat", "Habitat", filter: true),
    data_table.column("minutes", "Time"),
    data_table.column("conditions", "Conditions"),
    data_table.column("found", "Found", sortable: false, cell_class: "wrap", also_shows: ["notes"]),
    data_table.column("gained", "Added to habitat"),
    data_table.actions_column("Actions", width: 96),
  ].filter(column => column.field != "survey" or results.site_has_several_types)
  live table = data_table.table(
    results.types.flat_map(rows_of),
    row => row.id,
    @columns,
    default_sort: "-date",
    selectable: results.site_has_several_types,
  )

  // The table leaves out any that are no longer listed, as when she views another type.
  live ticked = @table.selected.keys()

  fn move_to(chosen: SurveyType) {
    ids = copy @ticked
    sites.change(sites.open_id, site => site.move_visits(ids, chosen.id))
    toasts.show("Moved {wording.visits(ids.size)} to {chosen.name}.", kind: :success)
    @table.clear_selection()
  }

  <section class="panel visit-log">
    <h1>"Visits"</h1>
    <DataTable
      table={@table}
      label="Visits"
      empty="No visits yet. Press “Log a visit” after your first."
    >
      view buttons() {
        if results.site_has_several_types {
          <menus.Menu class="move" disabled={@ticked.is_empty()}>
            view label() {
              if @ticked.is_empty() {
                "Move ticked visits to"
              } else {
                "Move {wording.visits(@ticked.size)} to"
              }
              <Icon name={icons.chevron_down}/>
            }
            for it in sites.open.types {
              <menus.MenuItem on.click={move_to(it)}>{it.name}</menus.MenuItem>
            }
          </menus.Menu>
        }
      }
      view cell(row, field) {
        match field {
          "date" => "{locale.date(row.date)}"
          "minutes" => "{wording.duration(row.minutes)}"
          "found" => <Found row={row}/>
          "gained" => if row.gained > 0 { <b>"+{row.gained}"</b> } else { "{row.gained}" }
          "actions" => <Actions row={row} on.edit={@edited = find_visit(row.id).map(Draft.of)}/>
          else => "{@table.cell_text(row, field)}"
        }
      }
    </DataTable>
  </section>
  if @edited is some(logged) {
    <VisitForm title="Edit visit" initial={logged} on.close={@edited = none}/>
  }
}

view Found(row: LogRow) {
  <span class="found">
    if row.is_empty { <span class="badge">"Nothing found"</span> }
    if not row.found.is_empty() { <span>{row.found}</span> }
    if not row.notes.is_empty() { <em class="muted">{row.notes}</em> }
  </span>
}

view Actions(row: LogRow, on.edit) {
  live which = "{wording.type_in(row.shown_name, row.habitat)}, {locale.date(row.date)}"

  <span class="buttons">
    <button class="ghost icon small" aria-label="Edit {@which}" on.click={on.edit()}>
      <Icon name={icons.pencil}/>
    </button>
    <button class="ghost icon small" aria-label="Delete {@which}" on.click={delete(row.id)}>
      <Icon name={icons.trash_2}/>
    </button>
  </span>
}
