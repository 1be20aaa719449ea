// The example's figures in these tests were worked out from example.json by a separate program.
import test_tabs { css, open_tab }

with test_tabs

test "the first screen answers the question for the example" {
  tab = open_tab("/")
  expect tab.texts(css("h1")) == ["Not yet."]
  expect tab.texts(css(".figure")) == ["83", "95", "87%", "32"]
  expect tab.texts(css(".figures .note")) == ["likely 86–115", "target 90%", "45 h 15 min"]

  // The target is 2.5 more species, and each visit finds 22/406 of the 12 that are left.
  expect tab.texts(css(".because")) == [
    "32 visits recorded 83 species. The estimate is that about 12 more could be found. About 5 more visits should reach the 90% target.",
  ]
}
