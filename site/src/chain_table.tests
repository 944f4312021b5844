import test_tabs { becomes_true, css, open_tab }
import ./helpers { costly_city, paying_town, short_town, small_town }
import ./page_helpers { accepted_letters, figures, listed_letters, open_on, open_small_town, pick }

with test_tabs

test "a chain that drops one rider and serves another is no saving, accepted or not" {
  tab = open_on(short_town())
  tab.click(each("All old", "All new"))
  expect tab.texts(css(".chain-table .verdict"))
    == ["Clear gain", "Strands a rider", "Strands a rider", "Extra pickup", "Strands a rider"]
  expect tab.count(css(".chain-table .verdict-strands")) == 3
  expect tab.texts(css(".chain-table td:nth-child(3)"))
    == ["−6 min", "Not a saving", "Not a saving", "0 s", "Not a saving"]
  expect tab.texts(css(".chain-table td:nth-child(4)"))
    == ["−2.4 km", "−1.4 km", "−2.0 km", "+0.6 km", "−1.0 km"]
  expect tab.texts(css(".chain-table .tone-good")) == ["−6 min", "−2.4 km"]
}

test "all the stranding chains sort last, and each row keeps its own figures" {
  tab = open_on(short_town())
  tab.click("Waiting")
  expect listed_letters(tab) == "ADBCE"
  tab.click("Waiting")
  expect listed_letters(tab) == "DABCE"
  expect tab.texts(css(".chain-table td:nth-child(3)"))
    == ["0 s", "−6 min", "Not a saving", "Not a saving", "Not a saving"]
}

test "each chain has its worst delay, and a stranding sorts as worse than any figure" {
  tab = open_on(paying_town())
  expect tab.texts(css(".chain-table td:nth-child(5)"))
    == ["+2 min", "None", "None", "None", "None", "Stranded", "None", "+30 s"]
  tab.click("Worst delay")
  expect listed_letters(tab) == "BCDEGHAF"
  tab.click("Worst delay")
  expect listed_letters(tab) == "FAHBCDEG"
}

test "the table says that it has more rows, just when some are out of view" {
  set_time_limit(2m)
  tab = open_on(costly_city())
  tab.resize(1440, 900)
  expect becomes_true(5s, () => tab.is_visible("More chains below. Scroll to see all 250."))
  tab.press("k")
  expect becomes_true(5s, () => tab.is_visible("More chains above. Scroll to see all 250."))
  pick(tab, "Quiet night")
  expect becomes_true(5s, () => tab.count(css(".more")) == 0)

  pick(tab, "Weekday morning")
  tab.resize(1440, 1200)
  expect becomes_true(5s, () => tab.count(css(".more")) == 0)
  tab.resize(1440, 700)
  expect becomes_true(5s, () => tab.is_visible("More chains below. Scroll to see all 10."))

  // Neither the box's size nor its scrolling changes here.
  tab.press("k")
  expect becomes_true(5s, () => tab.is_visible("More chains above. Scroll to see all 10."))
  pick(tab, "Small town")
  expect becomes_true(5s, () => tab.is_visible("More chains below. Scroll to see all 250."))
}

test "each chain is listed with its verdict and its effects" {
  tab = open_small_town()
  expect listed_letters(tab) == "ABCDE"
  expect tab.texts(css(".chain-table .verdict"))
    == ["Clear gain", "Strands a rider", "Extra pickup", "Trade-off", "Clear loss"]
  expect tab.texts(css(".chain-table td:nth-child(2)")) == ["2", "2", "2", "1", "1"]
  expect tab.texts(css(".chain-table td:nth-child(3)"))
    == ["−4 min", "Not a saving", "+1 min", "−1 min 30 s", "+1 min 45 s"]
  expect tab.texts(css(".chain-table td:nth-child(4)"))
    == ["−1.6 km", "−2.2 km", "+0.8 km", "+0.4 km", "+0.6 km"]
  expect tab.texts(css(".chain-table .tone-good")) == ["−4 min", "−1.6 km", "−1 min 30 s"]
}

test "a chain that strands a rider is last, whichever way the waits are sorted" {
  tab = open_small_town()
  tab.click("Waiting")
  expect listed_letters(tab) == "ADCEB"
  tab.click("Waiting")
  expect listed_letters(tab) == "ECDAB"
  tab.click("Accept chain E")
  expect figures(tab) == ["8 of 10", "+1 min 45 s", "+0.6 km"]
}

test "the presets accept all, the easy wins or none" {
  tab = open_small_town()
  tab.click("All new")
  expect figures(tab) == ["8 of 10", "−2 min 45 s", "−2.0 km"]
  tab.click("Easy wins")
  expect accepted_letters(tab) == "AC"
  tab.click("All old")
  expect accepted_letters(tab) == ""
}

test "plans that agree have nothing to list" {
  town = small_town()
  tab = open_on(Study(town.city, town.untangled.plans.old_plan, town.untangled.plans.old_plan))
  expect tab.is_visible("The two plans agree on every rider.")
  expect figures(tab) == ["8 of 10", "0 s", "0.0 km"]
}

test "a chain that's selected by a key is scrolled into the table" {
  tab = open_tab("/")
  tab.resize(1280, 700)
  tab.press("k")
  expect becomes_true(5s, () => {
    (row, table) = (tab.bounding_box("Accept chain J"), tab.bounding_box(css("#chain-table")))
    row.y + row.height <= table.y + table.height
  })
}
