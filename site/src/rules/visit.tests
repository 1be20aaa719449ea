test "rain, fog, snow or strong wind makes conditions poor" {
  expect Sky.all.filter(sky => Conditions { sky, wind: :breezy }.are_poor()) == [:rain, :fog, :snow]
  expect Wind.all.filter(wind => Conditions { sky: :sunny, wind }.are_poor()) == [:windy]
}
