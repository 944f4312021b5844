import test_tabs { css, open_tab }
import ./helpers { paying_town, slow_town }
import ./page_helpers { figures, load, open_on, open_title, set_limit }

with test_tabs

test "a plan that leaves riders out gets a warning, and can still be loaded" {
  set_time_limit(2m)
  tab = open_on(slow_town())
  tab.click("Load plans")
  tab.type("Old plan", "rider,driver\nAna,C1\nBen,\nCy,")
  expect tab.texts(css(".sheet:nth-child(2) .check")) == ["Serves 1 of 3"]

  tab.type("Old plan", "rider,driver\nAna,C1")
  warning = "Not listed, so no car: Ben, Cy"
  expect tab.texts(css(".sheet:nth-child(2) .check")) == ["Serves 1 of 3", warning]
  expect tab.texts(css(".sheet .tone-bad:not(.tone-good)")) == [warning]
  tab.click("Untangle these")
  expect figures(tab)[0] == "1 of 3"
}

test "changed sheets under the same name are marked as edited, once, and have no limits" {
  set_time_limit(2m)
  tab = open_tab("/")
  set_limit(tab, "Longest delay", "60")
  load(tab, sheets: Source.of(paying_town(ben: "123e4567-e89b-12d3-a456-426614174000")))
  expect open_title(tab) == "Weekday morning (edited)"
  expect tab.is_visible("Opened Weekday morning (edited). Undo can bring back Weekday morning.")
  expect tab.value("Longest delay") == ""
  load(tab, new_plan: "rider,driver")
  expect open_title(tab) == "Weekday morning (edited)"
}

test "a name is left as it is if it's new, or if the sheets say what they did" {
  set_time_limit(2m)
  tab = open_on(slow_town())
  load(tab)
  expect open_title(tab) == "Small town"
  load(tab, new_plan: "rider,driver\n\nCy,C3\nAna,C2")
  expect open_title(tab) == "Small town"
  load(tab, new_plan: "rider,driver", name: "Mine")
  expect open_title(tab) == "Mine"
}
