// The first screen, which answers the question and says where to go next.
import ../rules/analysis { Analysis }
import ../rules/results { Results }
import ../rules/seasons { Season }
import ../today
import ./answer { Answer, SiteAnswer }
import ./curve { Curve }
import ./habitats { Habitats }
import ./next_visit { NextVisit }
import ./rarity { Rarity }
import ./season_grid { SeasonGrid }
import ./verdict_grid { VerdictGrid }

pub view Overview(results: Results) {
  live current = Season.of(today.date, results.types[0].plan.hemisphere)

  <div class="pair">
    if results.only_type() is some(only) {
      <Answer analysis={only}/>
    } else {
      <SiteAnswer results={results}/>
    }
    <NextVisit types={results.types} current={@current}/>
  </div>
  if results.only_type() is some(only) {
    <TypeDetails key={only.type_id} analysis={only}/>
  } else {
    <VerdictGrid results={results}/>
  }
}

view TypeDetails(analysis: Analysis) {
  var chosen: Text? = none
  live charted = analysis.coverage_of(@chosen)

  if not analysis.habitats.is_empty() {
    <Habitats analysis={analysis} chosen={@charted.habitat} on.choose={@chosen = value}/>
  }
  <div class="pair">
    <Curve key={@charted.title()} coverage={@charted} catalog={analysis.catalog}/>
    <Rarity coverage={@charted} plan={analysis.plan} limit={analysis.species_limit}/>
  </div>
  if not analysis.habitats.is_empty() {
    <SeasonGrid analysis={analysis}/>
  }
}
