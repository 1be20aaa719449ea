# Mistakes for plant_mistakes.py. A heading has a file in site/src, and then the tests that must notice.
# Each line below it is "right --> wrong". A line with no arrow is text to leave out.

app.stet views/visit_form.tests views/site_menu.tests
  date: today.date } --> date: none }
  <Workspace key={sites.open_id}/> --> <Workspace/>

sites.stet views/site_menu.tests views/visit_log.tests older_sites.tests
  if id != @example_id and not @saved.all.has(id) { return }
  text_search.fold(choice.title) --> text_search.fold(choice.id)
  (@saved.all.get(id) else @example).up_to_date() --> (@saved.all.get(id) else @example)
  _ = Storage.set(:local, last_open_key, id)

sites.stet views/backups.tests
  example_id_beside(@saved.unreadable) --> example_id_beside([])
  own_choices(@saved.all, @example_id) --> own_choices(@saved.all, first_example_id)

today.stet views/visit_form.tests
  await sleep(1m) --> await sleep(1000h)

views/answer.stet views/overview.tests
  note="target {analysis.plan.target}%" --> note="target 90%"
  Have we surveyed {analysis.plan.title} enough --> Have we surveyed {analysis.site.title()} enough
  if @made.tally.visits > 0 { --> if @made.tally.visits > 1 {

views/answer.stet views/report_page.tests
  found.range.map(wording.likely) else "" --> found.range.map(wording.likely) else "likely {found.total}"

views/backups.stet views/backups.tests
  for file in files { --> for file in files.first_items(1) {
  sites.unreadable_count > 0 --> sites.unreadable_count > 1

views/curve.stet views/curve.tests
  aria-pressed={choice == @axis} --> aria-pressed={choice != @axis}
  on.click={@pointed = @shown + 1} --> on.click={@pointed = @shown + 2}
  class.marked={marked == i} --> class.marked={marked == i + 1}
  @layout.curve.get(i + 1) --> @layout.curve.get(i)
  has reached {made.seen()} species --> has reached {made.steps.size} species
  points={plot.line_through(layout.forecast)} --> points={plot.line_through(layout.curve)}
  <strong>{axis.caption}</strong> --> <strong>{Axis.visits.caption}</strong>
  x="{tick.at}%" y="100%" --> x="{tick.value}%" y="100%"
  x="-8" y="{tick.at}%" --> x="-8" y="{100.0 - tick.at}%"
  layout.y_of(range.high) --> layout.y_of(found.total)

views/curve.stet views/report_page.tests
  if found.range is not none { --> if true {

views/habitats.stet views/overview.tests
  is_chosen={chosen == coverage.habitat} --> is_chosen={chosen != coverage.habitat}
  on.choose={on.choose(none)} --> on.choose={on.choose(chosen)}
  @layout.y_of(found.total) --> @layout.y_of(found.counts.seen)
  Plot.of(@made, :visits) --> Plot.of(@made, :hours)
  @made.tally.visits > recent_visits --> @made.tally.visits >= recent_visits
  class.success={verdict == :enough} --> class.success={verdict != :enough}

views/name_form.stet views/species_list.tests
  is_member: after.has(label) --> is_member: true
  if respelled == name { none } --> if false { none }
  catalog.spellings_of(name) --> catalog.spellings_of(name).first_items(0).list()
  group, sites.open.rulings) --> group, [])
  other != group and not @members.has(other) --> not @members.has(other)
  if name.is_vague { <Members --> if true { <Members

views/name_form.stet tabs.tests
  rulings_for(name, @first_members, --> rulings_for(name, members_of(name),

views/site_form.stet tabs.tests
  .caught_up(@opened, site)

views/next_visit.stet views/overview.tests
  const most_runners_up = 3 --> const most_runners_up = 2
  first.season != current and advice --> advice
  } else if types.any(it => it.habitats.is_empty()) { --> } else if false {
  first.coverage.progress.estimate is some(found) --> types[0].site.progress.estimate is some(found)

views/overview.stet views/overview.tests views/curve.tests
  Season.of(today.date, results.types[0].plan.hemisphere) --> Season.of(today.date, :northern)
  <Curve key={@charted.title()} --> <Curve
  <Rarity coverage={@charted} --> <Rarity coverage={analysis.site}

views/rarity.stet views/overview.tests
  wording.reason(coverage, plan) --> wording.reason(coverage, Plan { title: "" })
  const most_dots = 300 --> const most_dots = 30

views/report_page.stet views/report_page.tests
  "\u{feff}{sheet.to_csv()}" --> "{sheet.to_csv()}"
  made={analysis.site.progress} --> made={analysis.habitats.first()?.progress else analysis.site.progress}
  <h1>{@title}</h1> --> <h1>{results.title}</h1>
  max(1, @lines.size) --> 25
  if await Clipboard.write(text) { --> if not await Clipboard.write(text) {

views/season_grid.stet views/overview.tests
  analysis.plan.seasons.has(season) --> true
  made.visits_in(season) --> made.tally.visits
  45 * @minutes / --> 45 * made.tally.minutes /

views/site_form.stet views/site_menu.tests
  one.habitat == line.was --> one.habitat == line.name
  on.input={@problem = none}
  "{@line.target}%" --> "90%"

views/site_menu.stet views/site_menu.tests
  choice.id == sites.open_id --> choice.id != sites.open_id
  wording.visits(sites.open.visits.size) --> wording.visits(sites.open.habitats.size)
  sites.delete(id) --> sites.delete(sites.choices[0].id)

views/species_field.stet views/visit_form.tests
  " new here" --> " new to site"
  " new to site" --> " new here"
  .contains(start) --> .contains(search)

views/species_list.stet views/species_list.tests
  class.once={row.visits == 1} --> class.once={row.visits == 2}
  first_seen: entry.first_seen --> first_seen: sites.results.pooled.steps[0].sample.visit.date

views/visit_form.stet views/visit_form.tests views/visit_log.tests
  @entry.habitat, @entry.found --> "", @entry.found
  @entry.id, --> "",
  on.pick={@entry.habitat = value}
  -here.visits_with(taxon) --> here.visits_with(taxon)
  The visit to {finished.habitat} is --> The visit to {finished.date} is
  text_search.contains(habitat, @entry.habitat.trim()) --> not habitat.is_empty()

views/visit_log.stet views/visit_log.tests
  sites.change(site_id, site => site.undo --> sites.change(sites.open_id, site => site.undo
  analysis.habitats.flat_map(coverage => coverage.progress.steps) --> analysis.site.progress.steps
  notes: logged.notes --> notes: ""
  if row.is_empty { --> if row.gained == 0 {

rules/draft.stet views/visit_log.tests
  sky: logged.conditions.sky,
  wind: logged.conditions.wind,
  notes: logged.notes,

rules/samples.stet brackets.tests
  if is_held or is_direct --> if is_direct
  is_held = holds_a_group --> is_held = not holds_a_group

rules/setup.stet views/site_menu.tests
  target: saved.target --> target: 90
  hemisphere: site.hemisphere --> hemisphere: :northern
  seasons: saved.seasons --> seasons: Season.all.list()
  :blank => Problem.blank_habitat --> :blank => Problem.same_habitat

rules/report.stet views/report_page.tests
  if first == last { "{first}" } --> if false { "{first}" }
  against a target of {analysis.plan.target}% --> against a target of 90%
  had a target of {analysis.plan.target}% --> had a target of 90%
  results.pooled, none, assessment --> results.pooled, results.pooled.estimate, assessment
  analysis.verdict_in(habitat) is none --> analysis.verdict_in(habitat) is not none
  "{one.minutes}" --> "{step.minutes}"
  if coverage.verdict.is_settled { continue }
  wording.places_where(places, --> wording.places_where(analysis.habitats,
  found.counts.once < 2 --> found.range is none
  limit_wording.effect(places, --> limit_wording.effect(analysis.habitats,
  possible{wording.for_type(analysis.shown_name)} --> possible
  results.is_combined() and coverage.habitat is none --> results.is_combined() and coverage.title() == "Whole site"
  and not analysis.habitats.is_empty()
  and analysis.habitats.all(coverage => coverage.verdict.is_settled)
  if not rangeless.is_empty() { --> if true {
  if poor > 0 { --> if poor >= 0 {

rules/wording.stet rules/wording.tests views/overview.tests views/curve.tests
  {range.low}–{range.high} --> {range.high}–{range.low}
  if found.undiscovered() > 0 { --> if found.undiscovered() > 1 {
  open == 0 or analysis.habitats.size == 1 --> analysis.habitats.size == 1
  made.minutes_in(suggestion.season) --> made.minutes_in(suggestion.season) / 2
  found.gain_from(1).round() --> found.gain_from(1).floor()
  "Nothing new turned up." --> "Nothing was found."
  "The {plan.target}% target is met --> "The 90% target is met

rules/plot.stet rules/plot.tests views/curve.tests
  max(fewest_forecast_visits, visits / 2) --> fewest_forecast_visits
  100.0 * F64(value) / most_effort --> 90.0 * F64(value) / most_effort

app.stet views/type_picker.tests
  if @has_picker or not @shown.site_has_several_types { @viewed_type } --> if true { @viewed_type }
  <VisitLog results={@shown}/> --> <VisitLog results={sites.results}/>

views/visit_form.stet views/type_picker.tests
  @entry.type_id, @entry.habitat --> sites.open.types[0].id, @entry.habitat
  sites.results.site_has_several_types or @of_type is none --> sites.results.site_has_several_types

views/visit_log.stet survey_types.tests
  site.move_visits(ids, --> site.move_visits(ids.first_items(1),

views/answer.stet views/verdict_grid.tests
  "{results.pooled.seen()}" --> "{results.types.sum(it => it.site.progress.seen())}"

views/verdict_grid.stet views/verdict_grid.tests
  it.verdict_in(row.habitat) --> it.verdict_in(none)

rules/wording.stet views/verdict_grid.tests
  if results.is_finished() { --> if results.types[0].site.verdict != :unvisited {

rules/checklist.stet views/report_page.tests
  has_recorded(it.site, taxon) --> has_recorded(results.types[0].site, taxon)

rules/survey/undo.stet views/visit_log.tests
  Deletion { visit: one, of_type: FormerType { was, renamings: @renamings.size } } --> Deletion { visit: one, of_type: FormerType { was, renamings: 0 } }
  @removed_types.last_where(it => it.was.id == known.was.id) --> @removed_types.last_where(it => it.was.id == known.was.name)
  @habitat_now(habitat, latest.renamings) --> habitat

rules/setup.stet views/site_form.tests
  edits.value(was.name, entered.name, saved.name) --> entered.name
  edits.value(was.target, entered.target, saved.target) --> entered.target
  edits.value(was.seasons, entered.seasons, saved.seasons) --> entered.seasons
  line.left_out.has(it.id) != line.was_left_out.has(it.id) --> it.id >= 0
  other.left_out.retain(id => id != line.id)
  TypeLine.of(saved).species_limit, --> entered.species_limit,

rules/limit_wording.stet views/report_page.tests
  coverage.progress.seen() > limit --> coverage.progress.seen() >= limit
  found.lowered != :nothing and found.range is none --> found.range is none

rules/wording.stet views/report_page.tests
  } else if found.lowered == :nothing { --> } else if true {

views/rarity.stet views/report_page.tests
  limit_wording.effect([coverage], limit) --> limit_wording.effect([coverage], none)

rules/survey/undo.stet views/visit_log.tests
  SurveyType { ..latest.was, left_out --> SurveyType { ..latest.was, species_limit: none, left_out

views/species_field.stet views/species_field.tests
  if taken.has(sought) { return [] }
  { :suggest } --> { :auto_highlight }
  if not known.has(name) { return enter() } --> if true { return enter() }
  "Escape" if @typing.corrected is not none => clear()
  on.paste={take_paste(event)} --> on.paste={}

views/visit_form.stet views/species_field.tests
  merged = @whole. --> merged = @entry.
  if @whole == initial or --> if @entry == initial or

rules/survey/respelling.stet views/species_list.tests spacing.tests
  written == label and survives_saving --> survives_saving
  name.is_vague or spellings.size > 1 or spellings.any(it => not it.parts.is_empty()) --> name.is_vague or spellings.size < 0
  spellings.size > 1 or --> spellings.size > 2 or

rules/checklist.stet views/species_list.tests
  Str(results.catalog.words[taxon.name]) --> taxon.name.key[..]

views/answer.stet views/answer.tests
  for it in results.types { --> for it in results.types.first_items(1) {

rules/analysis.stet views/type_picker.tests
  shown_among(site.types.size, --> shown_among(1,
  shown_among(site.types.size, --> shown_among(2,

rules/limit_wording.stet views/answer.tests
  excess.statement(analysis.shown_name) --> excess.statement(none)

rules/report.stet views/answer.tests
  analysis.species_limit, analysis.shown_name) --> analysis.species_limit, none)
