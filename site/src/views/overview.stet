// The first screen, which answers the question and says where to go next.
import ../rules/seasons { Season }
import ../sites
import ../today
import ./answer { Answer }
import ./curve { Curve }
import ./habitats { Habitats }
import ./next_visit { NextVisit }
import ./rarity { Rarity }
import ./season_grid { SeasonGrid }

pub view Overview() {
  var chosen: Text? = none
  live charted = sites.results.coverage_of(@chosen)

  <div class="pair">
    <Answer results={sites.results}/>
    <NextVisit
      results={sites.results}
      current={Season.of(today.date, sites.results.plan.hemisphere)}
    />
  </div>
  if not sites.results.habitats.is_empty() {
    <Habitats results={sites.results} chosen={@charted.habitat} on.choose={@chosen = value}/>
  }
  <div class="pair">
    <Curve key={@charted.title()} coverage={@charted} catalog={sites.results.catalog}/>
    <Rarity coverage={@charted} plan={sites.results.plan}/>
  </div>
  if not sites.results.habitats.is_empty() { <SeasonGrid results={sites.results}/> }
}
