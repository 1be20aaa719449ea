// Steps that the page tests share.
import json
import test_tabs { BrowserTab, open_tab }
import ./rules/helpers { survey_of }
import ./rules/visit { Visit }

// Opens the page on a site called "Test site" that has these visits. The day is 1 March 2027.
pub fn open_site(visits: [Visit]) -> BrowserTab {
  tab = open_tab("/")
  tab.store_file("sites/test", json.encode(survey_of(visits)).bytes)
  tab.store(:local, "last-open-site", "test")
  tab.reload()
  tab
}
