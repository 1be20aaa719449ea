// The answer to the page's question, with the figures behind it.
import ../rules/analysis { Analysis }
import ../rules/limit_wording
import ../rules/results { Results }
import ../rules/wording

pub view Answer(analysis: Analysis) {
  live whose = wording.for_type(analysis.shown_name)
  live made = analysis.site.progress

  <section class="answer" aria-label="The answer">
    <p class="eyebrow">"Have we surveyed {analysis.plan.title} enough{@whose}?"</p>
    <h1>{wording.answer(analysis)}</h1>
    <LimitWarning analysis={analysis}/>
    <p class="because">
      if @made.tally.visits > 0 { "{wording.findings(analysis.site)} " }
      {wording.reason(analysis.site, analysis.plan)}
      if wording.unfinished(analysis) is some(sentence) { " {sentence}" }
    </p>
    <dl class="figures">
      <Figure label="Species seen" figure="{@made.seen()}"/>
      if @made.estimate is some(found) {
        <Figure
          label="Estimated total"
          figure="{found.total}"
          note={found.range.map(wording.likely) else ""}
        />
        <Figure label="Complete" figure="{found.percent()}%" note="target {analysis.plan.target}%"/>
      } else {
        <Figure label="Estimated total" figure="–" note="needs 2 visits and a find"/>
      }
      <Figure
        label="Visits"
        figure="{@made.tally.visits}"
        note={wording.duration(@made.tally.minutes)}
      />
    </dl>
  </section>
}

// For several types there are totals, but no estimate or percentage.
pub view SiteAnswer(results: Results) {
  <section class="answer" aria-label="The answer">
    <p class="eyebrow">"Have we surveyed {results.title} enough?"</p>
    <h1>{wording.site_answer(results)}</h1>
    for it in results.types { <LimitWarning analysis={it}/> }
    <p class="because">{wording.unfinished_types(results)}</p>
    <dl class="figures">
      <Figure label="Species seen" figure="{results.pooled.seen()}"/>
      <Figure label="Visits" figure="{results.pooled.tally.visits}"/>
      <Figure label="Time spent" figure={wording.duration(results.pooled.tally.minutes)}/>
    </dl>
  </section>
}

view LimitWarning(analysis: Analysis) {
  if limit_wording.warning(analysis) is some(warning) {
    <p class="alert warning">{warning}</p>
  }
}

view Figure(label: Str, figure: Str, note: Str = "") {
  <div>
    <dt>{label}</dt>
    <dd class="figure">{figure}</dd>
    if not note.is_empty() { <dd class="note">{note}</dd> }
  </div>
}
