import test_tabs { css, open_tab, wait }
import ./page_helpers { open_small_town, pick }

with test_tabs

test "opening another moment closes the chain, though that moment has one of the same letter" {
  tab = open_small_town()
  tab.click("Chain A, Clear gain")
  pick(tab, "Stadium")
  expect (tab.count(css("#chain-panel")), tab.count(css("#welcome"))) == (0, 1)
}

test "a chain stays selected as the map is untangled and put back, until a click on an empty part" {
  set_time_limit(2m)
  tab = open_tab("/")
  tab.resize(1440, 900)
  tab.press("j")
  for cards in [10, 0] {
    tab.press("u")
    wait(2s)
    expect (tab.count(css(".backing")), tab.count(css("#chain-panel"))) == (cards, 1)
  }

  tab.point_at(css("#map .frame"), 10.0, 200.0)
  tab.pointer_down()
  tab.pointer_up()
  expect tab.count(css("#chain-panel")) == 0 and tab.is_visible("23 differences, in 10 chains")
}
