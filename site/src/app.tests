// The page as a whole. Each of its parts has its own tests, beside its code.
import test_tabs { becomes_true, css, open_tab, wait }
import ./helpers { largest_city, paying_town, slow_town }
import ./page_helpers {
  downloaded_plan, downloaded_report, figures, open_on, open_small_town, set_limit,
}

with test_tabs

test "on a phone nothing runs off the side, and a chain that's opened comes into view" {
  tab = open_tab("/")
  tab.resize(390, 800)
  switch = tab.bounding_box("Accept chain A")
  expect switch.x + switch.width <= 390.0
  tab.click("Chain J, Trade-off")
  expect becomes_true(5s, () => 0.0 <= tab.bounding_box("Take new").y <= 780.0)
  expect not tab.overflows_horizontally(css("html"))
}

test "a long name is whole in the steps and the downloads, and fits a phone" {
  set_time_limit(2m)
  name = each("123e4567-e89b-12d3-a456-426614174000".text(), "W".repeat(40))
  tab = open_on(slow_town(ben: name))
  tab.resize(390, 800)
  tab.click("All new")
  expect figures(tab) == ["2 of 3", "+9 min 30 s", "+3.6 km"]
  tab.click("Chain B, Strands a rider")
  expect tab.texts(css(".sentence"))[0] == "{name} loses C3, and gets no other."
  expect not tab.overflows_horizontally(css("html, #chain-panel"))

  tab.click("Export")
  expect not tab.overflows_horizontally(css("dialog"))
  expect downloaded_plan(tab).contains(name) and downloaded_report(tab).contains(name)
  tab.click("Close")

  tab.click("Load plans")
  tab.type("Old plan", "rider,driver")
  expect tab.is_visible("Not listed, so no car: Ana, {name}, Cy")
  expect not tab.overflows_horizontally(css("dialog"))
}

test "four figures, four buttons, the limits and their warnings fit a phone" {
  set_time_limit(2m)
  tab = open_on(paying_town(ben: "123e4567-e89b-12d3-a456-426614174000"))
  tab.resize(each(320, 390), 800)
  tab.click("All new")
  set_limit(tab, "Longest delay", "0")
  set_limit(tab, "Extra empty driving", "soon")
  tab.click("Chain A, Clear gain")
  expect tab.is_visible("Over your limits: A, F, H") and tab.is_visible("Best blend")
  for part in ["html", ".scoreboard", ".limits", ".chains header", "#chain-table", "#chain-panel"] {
    expect not tab.overflows_horizontally(css(part))
  }
}

test "no run of random steps breaks the page" {
  set_time_limit(3m)
  open_small_town().run_random_steps(80)
}

test "the largest city can be opened, blended, untangled and exported" {
  set_time_limit(3m)

  // Each loop of two adds two blocks.
  tab = open_on(largest_city(2))
  tab.set_frame_rate(4)
  tab.click("All new")
  expect figures(tab) == ["500 of 500", "+250 min", "+100.0 km"]
  tab.click("Accept chain A")
  expect figures(tab) == ["500 of 500", "+249 min", "+99.6 km"]
  tab.click("Untangled")
  wait(2s)
  expect tab.count(css(".backing")) == 250
  tab.click("Export")
  expect downloaded_report(tab).contains("accepts 249 of 250 chains")
}
