// The first screen, which answers the question and says where to go next.
import ../sites
import ./answer { Answer }

pub view Overview() {
  <Answer results={sites.results}/>
}
