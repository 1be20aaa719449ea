// A card for the whole site and for each habitat, which chooses the one to chart.
import ../rules/analysis { Analysis, Coverage }
import ../rules/plot { Plot }
import ../rules/verdict { Verdict }
import ../rules/wording
import ./curve { Lines }

const recent_visits = 3

pub view Habitats(analysis: Analysis, chosen: Text?, on.choose: Text?) {
  <div class="cards" role="group" aria-label="Habitat to chart">
    <Card coverage={analysis.site} is_chosen={chosen is none} on.choose={on.choose(none)}/>
    for coverage in analysis.habitats key coverage.title() {
      <Card
        coverage={coverage}
        is_chosen={chosen == coverage.habitat}
        on.choose={on.choose(coverage.habitat)}
      />
    }
  </div>
}

view Card(coverage: Coverage, is_chosen: Bool, on.choose) {
  live made = coverage.progress
  live layout = Plot.of(@made, :visits)

  <button class="plain habitat" aria-pressed={is_chosen} on.click={on.choose()}>
    <span class="title">
      <strong>{coverage.title()}</strong>
      if @made.estimate is some(found) { <span class="percent">"{found.percent()}%"</span> }
    </span>
    <VerdictBadge verdict={coverage.verdict}/>
    <svg class="spark" aria-hidden="true">
      if @made.estimate is some(found) {
        level = @layout.y_of(found.total)
        <line x1="0" x2="100%" y1="{level}%" y2="{level}%"/>
      }
      <Lines layout={@layout}/>
    </svg>
    <small class="totals">"{@made.seen()} species in {wording.visits(@made.tally.visits)}"</small>
    if @made.tally.visits > recent_visits {
      <small class="pace">
        "{@made.gained_in_last(recent_visits)} added by the last {recent_visits}"
      </small>
    }
  </button>
}

pub view VerdictBadge(verdict: Verdict) {
  <span
    class="badge"
    class.success={verdict == :enough}
    class.danger={verdict == :still_finding}
    class.warning={verdict is :seasons_missing | :habitats_open}
  >
    {verdict.label}
  </span>
}
