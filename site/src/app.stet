import icons { Icon }
import site
import ./sites
import ./views/overview { Overview }

const config = site.Config { base: "./" }

view Page() {
  <header class="bar">
    <span class="name"><Icon name={icons.sprout}/>"Have We Surveyed Enough?"</span>
  </header>
  <main>
    if not sites.is_loading { <Overview/> }
  </main>
}
