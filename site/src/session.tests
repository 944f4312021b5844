import test_tabs { BrowserTab, css, open_tab }
import ./page_helpers { accepted_letters, open_small_town }

with test_tabs

fn pick(tab: BrowserTab, item: Str) {
  tab.click(css("#moment"))
  tab.click(css("[role=menuitem]", showing: item))
}

test "an invented moment is as it was left, after a look at another" {
  tab = open_tab("/")
  tab.click("Chain A, Clear gain")
  tab.click("Take new")
  tab.type("Note for the report", "Crossed routes")
  pick(tab, "Quiet night")
  pick(tab, "28 riders")
  tab.click("Chain A, Clear gain")
  expect (accepted_letters(tab), tab.value("Note for the report")) == ("A", "Crossed routes")
}

test "a loaded moment can be had back after a look at another and a reload" {
  tab = open_small_town()
  tab.click("Accept chain D")
  pick(tab, "Quiet night")
  tab.reload()
  pick(tab, "Small town")
  expect accepted_letters(tab) == "D"
}
