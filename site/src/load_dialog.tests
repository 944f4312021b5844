import test_tabs { css }
import ./helpers { slow_town }
import ./page_helpers { figures, open_on }

with test_tabs

test "a plan that leaves riders out gets a warning, and can still be loaded" {
  set_time_limit(2m)
  tab = open_on(slow_town())
  tab.click("Load plans")
  tab.type("Old plan", "rider,driver\nAna,C1\nBen,\nCy,")
  expect tab.texts(css(".sheet:nth-child(2) .check")) == ["Serves 1 of 3"]

  tab.type("Old plan", "rider,driver\nAna,C1")
  warning = "Not listed, so no car: Ben, Cy"
  expect tab.texts(css(".sheet:nth-child(2) .check")) == ["Serves 1 of 3", warning]
  expect tab.texts(css(".sheet .tone-bad:not(.tone-good)")) == [warning]
  tab.click("Untangle these")
  expect figures(tab)[0] == "1 of 3"
}
