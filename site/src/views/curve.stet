// The chart of the growing species count, which tells the story of any visit that's pointed at.
import icons { Icon }
import locale
import ../rules/analysis { Coverage }
import ../rules/estimate { Estimate }
import ../rules/plot { Axis, Plot }
import ../rules/progress { Progress, Step }
import ../rules/samples { Catalog }
import ../rules/wording

pub view Curve(coverage: Coverage, catalog: Catalog) {
  var axis = Axis.visits
  var pointed: Int? = none
  live steps = coverage.progress.steps
  live shown = min(@pointed else @steps.size, @steps.size - 1)

  <section class="panel" aria-label="Species curve">
    <header>
      <h2>"{coverage.title()}: species found so far"</h2>
      <div class="segmented" role="group" aria-label="Measure of effort">
        for choice in Axis.all {
          <button class="small" aria-pressed={choice == @axis} on.click={@axis = choice}>
            {choice.label}
          </button>
        }
      </div>
    </header>
    if @steps.get(@shown) is some(step) {
      <Chart made={coverage.progress} axis={@axis} marked={@shown} on.point={@pointed = value}/>
      <div class="story">
        <Story step={step} number={@shown + 1} catalog={catalog}/>
        <button
          class="ghost icon"
          aria-label="Earlier visit"
          disabled={@shown == 0}
          on.click={@pointed = @shown - 1}
        >
          <Icon name={icons.chevron_left}/>
        </button>
        <button
          class="ghost icon"
          aria-label="Later visit"
          disabled={@shown == @steps.size - 1}
          on.click={@pointed = @shown + 1}
        >
          <Icon name={icons.chevron_right}/>
        </button>
      </div>
    } else {
      <p class="empty">
        "The curve begins with the first visit. When it levels off, little is left to find."
      </p>
    }
  </section>
}

// The curve, with its axes and its key. `marked` is the position of a visit to pick out.
pub view Chart(made: Progress, axis: Axis, marked: Int? = none, on.point: Int) {
  live layout = Plot.of(made, axis)

  fn point_at(x: F64, width: F64) {
    if @layout.visit_near(100.0 * x / width) is some(position) { on.point(position) }
  }

  <figure class.crowded={made.steps.size > 24}>
    <svg
      class="chart"
      role="img"
      aria-label="The count has reached {made.seen()} species after {wording.visits(made.steps.size)}."
      on.pointermove={point_at(event.x, event.width)}
      on.pointerdown={point_at(event.x, event.width)}
    >
      <Axes layout={@layout}/>
      if made.estimate is some(found) { <Ceiling found={found} layout={@layout}/> }
      <Lines layout={@layout}/>
      for i, step in made.steps key i {
        point = @layout.curve.get(i + 1) else continue
        if marked == i {
          <line class="marker" x1="{point.x}%" x2="{point.x}%" y1="{point.y}%" y2="100%"/>
        }
        <circle
          class="visit"
          class.gained={step.gained > 0}
          class.marked={marked == i}
          cx="{point.x.round_to(2)}%"
          cy="{point.y.round_to(2)}%"
          r="5"
        />
      }
    </svg>
    <figcaption>
      <strong>{axis.caption}</strong>
      <span class="key gained">"Added species"</span>
      <span class="key level">"Added none"</span>
      if made.estimate is some(found) {
        <span class="key ahead">"Forecast"</span>
        if found.range is not none { <span class="key likely">"Likely total"</span> }
      }
    </figcaption>
  </figure>
}

// These are stretched to fill whatever <svg> they're drawn in.
pub view Lines(layout: Plot) {
  <svg viewBox="0 0 100 100" preserveAspectRatio="none">
    <polygon class="area" points={layout.area()}/>
    <polyline class="forecast" points={plot.line_through(layout.forecast)}/>
    <polyline class="count" points={plot.line_through(layout.curve)}/>
  </svg>
}

view Axes(layout: Plot) {
  for tick in layout.species_ticks key tick.value {
    <line class="rule" x1="0" x2="100%" y1="{tick.at}%" y2="{tick.at}%"/>
    <text class="species-tick" x="-8" y="{tick.at}%" dy="0.35em">"{tick.value}"</text>
  }
  for tick in layout.effort_ticks key tick.value {
    <text class="effort-tick" x="{tick.at}%" y="100%" dy="1.5em">"{tick.value}"</text>
  }
}

view Ceiling(found: Estimate, layout: Plot) {
  live level = layout.y_of(found.total).round_to(2)

  if found.range is some(range) {
    top = layout.y_of(range.high)
    <rect class="range" x="0" width="100%" y="{top}%" height="{layout.y_of(range.low) - top}%"/>
  }
  <line class="ceiling" x1="0" x2="100%" y1="{@level}%" y2="{@level}%"/>
  <text class="ceiling-label" x="8" y="{@level}%" dy="-0.5em">
    "Estimated total {found.total}"
    if found.range is some(range) { ", {wording.likely(range)}" }
  </text>
}

view Story(step: Step, number: Int, catalog: Catalog) {
  live logged = step.sample.visit

  <p aria-live="polite">
    <strong>
      "Visit {number} · {locale.date(@logged.date)} · {@logged.habitat} · {step.seen} species so far"
    </strong>
    <span>{wording.news(step, catalog)}</span>
  </p>
}
