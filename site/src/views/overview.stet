// The first screen, which answers the question and says where to go next.
import ../rules/analysis { Analysis }
import ../rules/seasons { Season }
import ../today
import ./answer { Answer }
import ./curve { Curve }
import ./habitats { Habitats }
import ./next_visit { NextVisit }
import ./rarity { Rarity }
import ./season_grid { SeasonGrid }

pub view Overview(results: Analysis) {
  var chosen: Text? = none
  live charted = results.coverage_of(@chosen)

  <div class="pair">
    <Answer results={results}/>
    <NextVisit
      results={results}
      current={Season.of(today.date, results.plan.hemisphere)}
    />
  </div>
  if not results.habitats.is_empty() {
    <Habitats
      results={results}
      chosen={@charted.habitat}
      on.choose={@chosen = value}
    />
  }
  <div class="pair">
    <Curve key={@charted.title()} coverage={@charted} catalog={results.catalog}/>
    <Rarity coverage={@charted} plan={results.plan}/>
  </div>
  if not results.habitats.is_empty() {
    <SeasonGrid results={results}/>
  }
}
