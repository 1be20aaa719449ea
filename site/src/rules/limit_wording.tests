import ./helpers { analysis_of, survey_of, visit_to }
import ./survey_types { SurveyType }

test "a habitat that has passed the limit is named if the whole site hasn't" {
  var site = survey_of([
    visit_to("Pond", "2026-05-01", "Mouse sp., Apodemus sp."),
    visit_to("Wood", "2026-05-01", "Wood mouse (Apodemus sylvaticus)"),
  ])
  site.set_types([SurveyType { ..site.types[0], species_limit: 1 }])
  expect warning(analysis_of(site))
    == "More species were seen than the limit of 1 allows in Pond. The limit may be too low, or a record wrong."
}
