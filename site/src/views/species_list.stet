// Every name that has been recorded on the site, and how it counts.
import fields
import icons { Icon }
import locale
import time
import extra/data_table { DataTable }
import ../rules/checklist { Entry }
import ../rules/names { Name }
import ../sites
import ./name_form { NameForm }

data SpeciesRow {
  name: Name,
  label: Text,
  visits: Int,
  surveys: Text,
  habitats: Text,
  first_seen: time.Date,
  counts_as: Text,
}

SpeciesRow is fields.Fields

fn row_of(entry: Entry) -> SpeciesRow {
  SpeciesRow {
    name: entry.name,
    label: entry.label,
    visits: entry.visits,
    surveys: entry.surveys.join(", "),
    habitats: entry.habitats.join(", "),
    first_seen: entry.first_seen,
    counts_as: entry.counts_as(),
  }
}

pub view SpeciesList() {
  var edited: SpeciesRow? = none
  live rows = checklist.entries(sites.results).map(row_of)
  live columns = [
    data_table.column("label", "Name"),
    data_table.column("visits", "Visits"),
    data_table.column("surveys", "Surveys", cell_class: "wrap"),
    data_table.column("habitats", "Habitats", cell_class: "wrap"),
    data_table.column("first_seen", "First seen"),
    data_table.column("counts_as", "Counts as", cell_class: "wrap"),
    data_table.actions_column("Actions"),
  ].filter(column => column.field != "surveys" or sites.results.site_has_several_types)
  live table = data_table.table(@rows, row => row.label, @columns, default_sort: "label")

  <section class="panel">
    <h1>"Species"</h1>
    <p class="summary">
      "{@rows.size.with_noun("name counts", "names count")} as {sites.results.pooled.seen()} species. "
      <span class="muted">
        "Check those seen on one visit, since a misspelling looks like a rarity and raises the estimate."
        if sites.results.site_has_several_types {
          " This list is for all surveys. Within one, only its own records cover a vague name."
        }
      </span>
    </p>
    <DataTable table={@table} label="Species" empty="Nothing has been recorded yet.">
      view cell(row, field) {
        match field {
          "label" => {
            <b>{row.label}</b>
            if row.name.is_vague { " " <span class="badge">"vague"</span> }
          }
          "visits" => <span
            class="times"
            class.once={row.visits == 1}
            class.twice={row.visits == 2}
          >
            "{row.visits}"
          </span>
          "first_seen" => "{locale.date(row.first_seen)}"
          "actions" => <button
            class="ghost icon small"
            aria-label="Edit {row.label}"
            on.click={@edited = row}
          >
            <Icon name={icons.pencil}/>
          </button>
          else => "{@table.cell_text(row, field)}"
        }
      }
    </DataTable>
  </section>
  if @edited is some(row) {
    <NameForm name={row.name} label={row.label} on.close={@edited = none}/>
  }
}
