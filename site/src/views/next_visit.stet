// Says where and when the next visits should be.
import icons { Icon }
import ../rules/advice { Suggestion }
import ../rules/analysis { Analysis }
import ../rules/seasons { Season }
import ../rules/wording

const most_runners_up = 3

pub view NextVisit(results: Analysis, current: Season) {
  live suggested = advice.suggestions(results, current)

  <section class="next" aria-label="Next visit">
    <p class="eyebrow"><Icon name={icons.compass}/>"Where to go next"</p>
    if @suggested.first() is some(first) {
      <h2>{outing(first)}</h2>
      <p class="why">
        {wording.case_for(first)}
        if first.coverage.progress.estimate is some(found) { " {wording.prospect(found)}" }
      </p>
      <dl>
        if @suggested.size > 1 {
          <dt>"After that"</dt>
          for later in @suggested[1..].first_items(most_runners_up) key later.coverage.title() {
            <dd>{outing(later)}</dd>
          }
        }
        if first.season != current and advice.best_now(results, current) is some(coverage) {
          <dt>"This {current.name}"</dt>
          <dd>{coverage.title()}</dd>
        }
      </dl>
    } else if results.habitats.is_empty() {
      <h2>"Anywhere you like"</h2>
      <p class="why">"Log your first visit, and name its habitat as you do."</p>
    } else {
      <h2>"Back to the office"</h2>
      <p class="why">"No habitat needs another visit. The report is ready."</p>
    }
  </section>
}

fn outing(suggestion: Suggestion) -> Text {
  "{suggestion.coverage.title()} in {suggestion.season.name}"
}
