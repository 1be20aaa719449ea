import ./helpers { analysis_of, survey_of, visit_to }
import ./visit { Visit }

fn plot_of(visits: [Visit], axis: Axis) -> Plot {
  Plot.of(analysis_of(survey_of(visits)).site.progress, axis)
}

// Six species are seen and seven estimated, so the chart is nine high, and four visits wide.
fn two_visits() -> List<Visit> {
  [
    visit_to("Wood", "2026-04-01", "A, B, C, D", minutes: 30),
    visit_to("Wood", "2026-05-01", "A, B, E, F", minutes: 90),
  ]
}

test "each visit is placed by its effort and the count after it" {
  expect line_through(plot_of(two_visits(), :visits).curve) == "0,100 25,55.56 50,33.33"
  expect line_through(plot_of(two_visits(), :hours).curve) == "0,100 12.5,55.56 50,33.33"
}

test "the forecast leaves from the last visit, and bends toward the estimate" {
  // Each visit finds two thirds of what's left of the one species that's missing.
  expect line_through(plot_of(two_visits(), :visits).forecast) == "50,33.33 75,25.93 100,23.46"
}

test "the nearest visit is found, if there is one" {
  plot = plot_of(two_visits(), :visits)
  expect [0.0, 37.0, 38.0, 100.0].map(x => plot.visit_near(x)) == [0, 0, 1, 1]
  expect plot_of([], :hours).visit_near(50.0) is none
}

expect ticks(1.0) == [0, 1] and ticks(13.5) == [0, 2, 4, 6, 8, 10, 12]
expect ticks(108.0) == [0, 20, 40, 60, 80, 100]

test "a longer survey is forecast for half as many visits again, and the ticks reach that far" {
  plot = plot_of(List.filled_by(10, i => visit_to("Wood", "2026-04-1{i}", "Wren")), :visits)
  expect plot.forecast.size == 1 + 5
  expect plot.effort_ticks.map(tick => (tick.value, tick.at.round()))
    == [(0, 0.0), (5, 33.0), (10, 67.0), (15, 100.0)]
}
