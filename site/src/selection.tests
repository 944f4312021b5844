import test_tabs { css }
import ./page_helpers { open_small_town, pick }

with test_tabs

test "opening another moment closes the chain, though that moment has one of the same letter" {
  tab = open_small_town()
  tab.click("Chain A, Clear gain")
  pick(tab, "Stadium")
  expect (tab.count(css("#chain-panel")), tab.count(css("#welcome"))) == (0, 1)
}
