// Each survey type's verdict in each habitat, and on the whole site.
import fields
import extra/data_table
import ../rules/results { Results }
import ./habitats { VerdictBadge }

// The last row has no habitat, and is the whole site.
data GridRow { title: Text, habitat: Text? }
GridRow is fields.Fields

// A type's id may be any text in a backup, so its column goes by its position.
fn field_at(position: Int) -> Text { "type{position}" }

pub view VerdictGrid(results: Results) {
  live rows = results.habitats.map(habitat => GridRow { title: habitat, habitat })
    + [GridRow { title: results.types[0].site.title(), habitat: none }]
  live columns = [data_table.column("title", "Habitat", sortable: false, cell_class: "wrap")]
    + List.filled_by(
      results.types.size,
      i => data_table.column(field_at(i), results.types[i].name, has_data: false),
    )
  live table = data_table.table(
    @rows,
    row => row.habitat.map(it => "in {it}") else "site",
    @columns,
    data_table.Query { page_size: @rows.size },
  )

  <section class="panel verdict-grid" aria-label="Verdicts">
    <h2>"Where each survey stands"</h2>
    <data_table.Table table={@table} label="Verdicts by habitat and survey" class="pin-first">
      view cell(row, field) {
        if field == "title" { <strong>{row.title}</strong> }
        for i, it in results.types {
          if field != field_at(i) { continue }
          if it.verdict_in(row.habitat) is some(verdict) {
            <VerdictBadge verdict={verdict}/>
          } else {
            <span class="muted">"Not planned"</span>
          }
        }
      }
    </data_table.Table>
  </section>
}
