// Lays out a species curve. Every position is a percentage of the chart, from its top left corner.
import ./progress { Progress }

pub table Axis | label: Str  | caption: Str {
  visits       | "By visits" | "Visits"
  hours        | "By hours"  | "Hours in the field"
}

pub data Point { x: F64, y: F64 }
pub data Tick { value: Int, at: F64 }

// `curve` starts at the origin, and then has a point for each visit. `forecast` carries it on.
pub data Plot {
  curve: List<Point>,
  forecast: List<Point>,
  effort_ticks: List<Tick>,
  species_ticks: List<Tick>,
  most_species: Int,
}

const fewest_forecast_visits = 3

pub fn Plot.of(made: Progress, axis: Axis) -> Plot {
  efforts = List.filled_by(made.steps.size, i => match axis {
    :visits => F64(i + 1)
    :hours => F64(made.steps[i].minutes) / 60.0
  })

  counted = List.filled_by(efforts.size, i => (efforts[i], F64(made.steps[i].seen)))
  expected = forecast_of(made, efforts.last() else 0.0)
  most_effort = max(1.0, expected.last()?.0 else efforts.last() else 0.0)
  most_species = ceiling_for(made)

  Plot {
    curve: ([(0.0, 0.0)] + counted).map(pair => place(pair, most_effort, most_species)),
    forecast: expected.map(pair => place(pair, most_effort, most_species)),
    effort_ticks: ticks(most_effort)
      .map(value => Tick { value, at: 100.0 * F64(value) / most_effort }),
    species_ticks: ticks(F64(most_species))
      .map(value => Tick { value, at: depth(F64(value), most_species) }),
    most_species,
  }
}

// The effort and the species to expect over half as many visits again, each of the average length.
fn forecast_of(made: Progress, effort: F64) -> List<(F64, F64)> {
  found = made.estimate else return []
  visits = found.counts.visits
  ahead = min(found.horizon(), max(fewest_forecast_visits, visits / 2))
  List.filled_by(ahead + 1, more => {
    (effort * F64(visits + more) / F64(visits), F64(found.counts.seen) + found.gain_from(more))
  })
}

// The top of the chart is a little above the estimate. Its range may run off the top, since early
// on that's so wide that it would flatten the curve.
fn ceiling_for(made: Progress) -> Int {
  highest = max(made.estimate?.total else 0, made.steps.map(step => step.seen).max() else 0)
  highest + max(2, highest / 7)
}

fn place(pair: (F64, F64), most_effort: F64, most_species: Int) -> Point {
  Point { x: 100.0 * pair.0 / most_effort, y: depth(pair.1, most_species) }
}

fn depth(species: F64, most_species: Int) -> F64 {
  max(0.0, 100.0 - 100.0 * species / F64(most_species))
}

pub fn Plot.y_of(self, species: Int) -> F64 { depth(F64(species), @most_species) }

// Up to seven round numbers, from 0.
fn ticks(limit: F64) -> List<Int> {
  most = limit.floor().to_int_clamped(0)
  var magnitude = 1
  loop {
    for step in [magnitude, 2 * magnitude, 5 * magnitude] {
      if most / step <= 6 { return List.filled_by(most / step + 1, i => i * step) }
    }

    magnitude *= 10
  }
}

// The position of the visit whose point is nearest to x.
pub fn Plot.visit_near(self, x: F64) -> Int? {
  @curve[1..].find_min_by(point => (point.x - x).abs())
}

// The points of an SVG polyline.
pub fn line_through(points: [Point]) -> Text {
  points.map(point => "{point.x.round_to(2)},{point.y.round_to(2)}").join(" ")
}

// The points of an SVG polygon that fills the space beneath the curve.
pub fn Plot.area(self) -> Text {
  line_through(@curve + [Point { x: @curve[@curve.size - 1].x, y: 100.0 }])
}
