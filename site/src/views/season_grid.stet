// The time spent in each habitat in each season, where the gaps stand out.
import fields
import extra/data_table
import ../rules/analysis { Analysis }
import ../rules/progress { Progress }
import ../rules/seasons { Season }
import ../rules/wording

// `position` is the habitat's place in the analysis. The last row has none, and is the whole site.
data GridRow { title: Text, position: Int? }
GridRow is fields.Fields

fn rows_of(analysis: Analysis) -> List<GridRow> {
  List.filled_by(analysis.habitats.size, i => GridRow {
    title: analysis.habitats[i].title(),
    position: i,
  }) + [GridRow { title: analysis.site.title(), position: none }]
}

pub view SeasonGrid(analysis: Analysis) {
  live columns = [data_table.column("title", "Habitat", sortable: false, cell_class: "wrap")]
    + Season.all.map(season => data_table.column(season.name, season.label, has_data: false))
  live table = data_table.table(
    rows_of(analysis),
    row => "{row.position else -1}",
    @columns,
    data_table.Query { page_size: 1000 },
  )
  live most_minutes = analysis.habitats
      .flat_map(coverage => Season.all.map(season => coverage.progress.minutes_in(season)))
      .max()
    else 0

  <section class="panel season-grid" aria-label="Seasons">
    <h2>"Coverage through the year"</h2>
    <data_table.Table table={@table} label="Effort by habitat and season" cards={false}>
      view cell(row, field) {
        if Season.from_name(field) is some(season) {
          if row.position is some(position) and analysis.habitats.get(position) is some(coverage) {
            <Effort
              made={coverage.progress}
              season={season}
              is_planned={analysis.plan.seasons.has(season)}
              most_minutes={@most_minutes}
            />
          } else {
            <Findings made={analysis.progress_in(season)}/>
          }
        } else {
          <strong>{row.title}</strong>
        }
      }
    </data_table.Table>
  </section>
}

view Effort(made: Progress, season: Season, is_planned: Bool, most_minutes: Int) {
  live minutes = made.minutes_in(season)

  if @minutes > 0 {
    <span
      class="tile spent"
      style.background-color="rgb(70 150 100 / {10 + 45 * @minutes / max(1, most_minutes)}%)"
    >
      <b>{wording.duration(@minutes)}</b>
      <small>" {wording.visits(made.visits_in(season))}"</small>
    </span>
  } else if is_planned {
    <span class="tile gap">"No visit"</span>
  } else {
    <span class="tile muted">"Not planned"</span>
  }
}

view Findings(made: Progress) {
  <span class="tile">
    <b>"{made.seen()} species"</b>
    if made.estimate is some(found) { <small>" {found.percent()}% complete"</small> }
  </span>
}
