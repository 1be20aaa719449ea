// Says where and when the next visits should be.
import icons { Icon }
import ../rules/advice { Suggestion }
import ../rules/analysis { Analysis }
import ../rules/seasons { Season }
import ../rules/survey_types { shown_among }
import ../rules/wording

const most_runners_up = 3

pub view NextVisit(types: [Analysis], current: Season) {
  live suggested = advice.suggestions(types, current)

  // While she views one type, its name is in the question beside this, and isn't repeated.
  fn shown_name(suggestion: Suggestion) -> Text? {
    shown_among(types.size, try types.get(suggestion.position)?.name)
  }

  fn place(suggestion: Suggestion) -> Text {
    wording.type_in(shown_name(suggestion), suggestion.coverage.title())
  }

  fn outing(suggestion: Suggestion) -> Text { "{place(suggestion)} in {suggestion.season.name}" }

  <section class="next" aria-label="Next visit">
    <p class="eyebrow"><Icon name={icons.compass}/>"Where to go next"</p>
    if @suggested.first() is some(first) {
      <h2>{outing(first)}</h2>
      <p class="why">
        {wording.case_for(first, shown_name(first))}
        if first.coverage.progress.estimate is some(found) { " {wording.prospect(found)}" }
      </p>
      <dl>
        if @suggested.size > 1 {
          <dt>"After that"</dt>
          for i, later in @suggested[1..].first_items(most_runners_up) key i {
            <dd>{outing(later)}</dd>
          }
        }
        if first.season != current and advice.best_now(types, current) is some(tip) {
          <dt>"This {current.name}"</dt>
          <dd>{place(tip)}</dd>
        }
      </dl>
    } else if types.any(it => it.habitats.is_empty()) {
      <h2>"Anywhere you like"</h2>
      <p class="why">"Log your first visit, and name its habitat as you do."</p>
    } else {
      <h2>"Back to the office"</h2>
      <p class="why">"No habitat needs another visit. The report is ready."</p>
    }
  </section>
}
