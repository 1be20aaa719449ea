import ./helpers { analysis_of, survey_of, visit_to, year_in }
import ./visit { Visit }

fn said_of(logged: [Visit]) -> Text {
  analysis = analysis_of(survey_of(logged))
  "{answer(analysis)} {reason(analysis.site, analysis.plan)}"
}

expect [0, 45, 60, 135].map(duration) == ["0 min", "45 min", "1 h", "2 h 15 min"]
expect listing(["a"]) == "a" and listing(["a", "b", "c"]) == "a, b and c"

test "each verdict is explained" {
  steady = year_in("Wood", ["Wren"; 5])
  expect said_of([]) == "Not started. No visit has been logged yet."
  expect said_of(steady[..1])
    == "Too early to say. It takes 5 visits to judge, and there has been 1."
  expect said_of(steady)
    == "Yes, that's enough. The 90% target is met, and every planned season has been visited."
  expect said_of(steady[1..] + [visit_to("Wood", "2026-08-01", "")])
    .ends_with("but winter has had no visit.")
  expect said_of(steady + [visit_to("Pond", "2026-08-01", "")]).starts_with("Not in every habitat.")
  expect said_of(year_in("Yard", [""; 5]))
    .starts_with("Nothing has turned up. Nothing was found on 5 visits")
}

test "a shortfall says how much more is needed, or that nobody can tell" {
  // Six of an estimated eight are seen, and each visit finds 3/13 of what's left.
  expect said_of(year_in("Wood", ["A, B, C, D", "A, B, E", "A, B, F", "C", "A"]))
    == "Not yet. About 4 more visits should reach the 90% target."
  expect said_of(year_in("Wood", ["A, B", "C, D", "E", "F", "G"]))
    .ends_with("take over 5 more visits.")
  expect said_of(year_in("Wood", ["A", "", "", "", ""])).ends_with("can't be trusted yet.")
}

fn site_of(logged: [Visit]) -> Coverage { analysis_of(survey_of(logged)).site }

test "the findings say whether any species are thought to have been missed" {
  expect findings(site_of(year_in("Wood", ["Wren"; 5])))
    == "5 visits recorded 1 species. The estimate is no higher, but species may still have been missed."
  expect findings(site_of(year_in("Wood", ["Wren, Jay", "", "", "", ""])))
    == "5 visits recorded 2 species. The estimate is that about 1 more could be found."
}

test "unfinished habitats are only counted if there are some" {
  finished = year_in("Wood", ["Wren"; 5]) + year_in("Pond", ["Coot"; 5])
  expect unfinished(analysis_of(survey_of(finished))) is none
  expect unfinished(analysis_of(survey_of(finished[1..]))) == "1 of the 2 habitats needs more work."
}

test "the case for an outing gives the time already spent in its season" {
  wood = site_of(year_in("Wood", ["Wren"; 5]))
  expect case_for(Suggestion { position: 0, coverage: wood, season: :spring }, none)
    == "It's 100% complete, with 2 h in spring."
}
