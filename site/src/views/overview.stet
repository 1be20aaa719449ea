// The first screen, which answers the question and says where to go next.
import ../sites
import ./answer { Answer }
import ./curve { Curve }
import ./habitats { Habitats }
import ./rarity { Rarity }

pub view Overview() {
  var chosen: Text? = none
  live charted = sites.results.coverage_of(@chosen)

  <Answer results={sites.results}/>
  <Habitats results={sites.results} chosen={@charted.habitat} on.choose={@chosen = value}/>
  <div class="pair">
    <Curve key={@charted.title()} coverage={@charted} catalog={sites.results.catalog}/>
    <Rarity coverage={@charted} plan={sites.results.plan}/>
  </div>
}
