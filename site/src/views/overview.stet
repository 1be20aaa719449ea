// The first screen, which answers the question and says where to go next.
import ../rules/seasons { Season }
import ../sites
import ../today
import ./answer { Answer }
import ./curve { Curve }
import ./habitats { Habitats }
import ./next_visit { NextVisit }
import ./rarity { Rarity }
import ./season_grid { SeasonGrid }

pub view Overview() {
  var chosen: Text? = none
  live charted = sites.results.types[0].coverage_of(@chosen)

  <div class="pair">
    <Answer results={sites.results.types[0]}/>
    <NextVisit
      results={sites.results.types[0]}
      current={Season.of(today.date, sites.results.types[0].plan.hemisphere)}
    />
  </div>
  if not sites.results.types[0].habitats.is_empty() {
    <Habitats
      results={sites.results.types[0]}
      chosen={@charted.habitat}
      on.choose={@chosen = value}
    />
  }
  <div class="pair">
    <Curve key={@charted.title()} coverage={@charted} catalog={sites.results.types[0].catalog}/>
    <Rarity coverage={@charted} plan={sites.results.types[0].plan}/>
  </div>
  if not sites.results.types[0].habitats.is_empty() {
    <SeasonGrid results={sites.results.types[0]}/>
  }
}
