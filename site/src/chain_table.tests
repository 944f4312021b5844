import test_tabs { becomes_true, css }
import ./helpers { costly_city, paying_town, short_town }
import ./page_helpers { listed_letters, open_on, pick }

with test_tabs

test "a chain that drops one rider and serves another is no saving, accepted or not" {
  tab = open_on(short_town())
  tab.click(each("All old", "All new"))
  expect tab.texts(css(".chain-table .verdict"))
    == ["Clear gain", "Strands a rider", "Strands a rider", "Extra pickup", "Strands a rider"]
  expect tab.count(css(".chain-table .verdict-strands")) == 3
  expect tab.texts(css(".chain-table td:nth-child(3)"))
    == ["−6 min", "Not a saving", "Not a saving", "0 s", "Not a saving"]
  expect tab.texts(css(".chain-table td:nth-child(4)"))
    == ["−2.4 km", "−1.4 km", "−2.0 km", "+0.6 km", "−1.0 km"]
  expect tab.texts(css(".chain-table .tone-good")) == ["−6 min", "−2.4 km"]
}

test "all the stranding chains sort last, and each row keeps its own figures" {
  tab = open_on(short_town())
  tab.click("Waiting")
  expect listed_letters(tab) == "ADBCE"
  tab.click("Waiting")
  expect listed_letters(tab) == "DABCE"
  expect tab.texts(css(".chain-table td:nth-child(3)"))
    == ["0 s", "−6 min", "Not a saving", "Not a saving", "Not a saving"]
}

test "each chain has its worst delay, and a stranding sorts as worse than any figure" {
  tab = open_on(paying_town())
  expect tab.texts(css(".chain-table td:nth-child(5)"))
    == ["+2 min", "None", "None", "None", "None", "Stranded", "None", "+30 s"]
  tab.click("Worst delay")
  expect listed_letters(tab) == "BCDEGHAF"
  tab.click("Worst delay")
  expect listed_letters(tab) == "FAHBCDEG"
}

test "the table says that it has more rows, just when some are out of view" {
  set_time_limit(2m)
  tab = open_on(costly_city())
  tab.resize(1440, 900)
  expect becomes_true(5s, () => tab.is_visible("More chains below. Scroll to see all 250."))
  tab.press("k")
  expect becomes_true(5s, () => tab.is_visible("More chains above. Scroll to see all 250."))
  pick(tab, "Quiet night")
  expect becomes_true(5s, () => tab.count(css(".more")) == 0)

  pick(tab, "Weekday morning")
  tab.resize(1440, 1200)
  expect becomes_true(5s, () => tab.count(css(".more")) == 0)
  tab.resize(1440, 700)
  expect becomes_true(5s, () => tab.is_visible("More chains below. Scroll to see all 10."))

  // Neither the box's size nor its scrolling changes here.
  tab.press("k")
  expect becomes_true(5s, () => tab.is_visible("More chains above. Scroll to see all 10."))
  pick(tab, "Small town")
  expect becomes_true(5s, () => tab.is_visible("More chains below. Scroll to see all 250."))
}
