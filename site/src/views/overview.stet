// The first screen, which answers the question and says where to go next.
import ../sites
import ./answer { Answer }
import ./curve { Curve }

pub view Overview() {
  <Answer results={sites.results}/>
  <Curve coverage={sites.results.site} catalog={sites.results.catalog}/>
}
