import test_tabs { becomes_true, css }
import ./helpers { slow_town }
import ./page_helpers {
  accepted_letters, figures, listed_letters, load, open_on, open_small_town, open_title,
}

with test_tabs

test "a plan that leaves riders out gets a warning, and can still be loaded" {
  set_time_limit(2m)
  tab = open_on(slow_town())
  tab.click("Load plans")
  tab.type("Old plan", "rider,driver\nAna,C1\nBen,\nCy,")
  expect tab.texts(css(".sheet:nth-child(2) .check")) == ["Serves 1 of 3"]

  tab.type("Old plan", "rider,driver\nAna,C1")
  warning = "Not listed, so no car: Ben, Cy"
  expect tab.texts(css(".sheet:nth-child(2) .check")) == ["Serves 1 of 3", warning]
  expect tab.texts(css(".sheet .tone-bad:not(.tone-good)")) == [warning]
  tab.click("Untangle these")
  expect figures(tab)[0] == "1 of 3"
}

const two_riders =
  "kind,name,x,y,seconds\nrider,Ana,0,0,0\nrider,Ben,9,0,0\ndriver,C1,8,0,0\ndriver,C2,2,0,0\n"

test "sheets can be typed or dropped, and then replace the moment and its decisions" {
  set_time_limit(2m)
  tab = open_small_town()
  tab.click("All new")
  tab.click("Chain E, Clear loss")
  tab.click("Load plans")
  expect tab.texts(css(".check"))
    == ["10 riders and 11 drivers", "Serves 8 of 10", "Serves 8 of 10"]
  tab.type("City", two_riders)
  tab.type("Old plan", "rider,driver\nAna,C1\nBen,C2")
  tab.add_file("new.csv", "text/csv", "rider,driver\r\nAna,C2\r\nBen,C1\r\n".bytes)
  tab.drop_files(css(".sheet:nth-child(3)"), ["new.csv"])
  expect becomes_true(5s, () => tab.is_enabled("Untangle these"))
  tab.type("Name of this moment", " ")
  tab.click("Untangle these")
  expect open_title(tab) == "Untitled moment"
  expect (listed_letters(tab), accepted_letters(tab), tab.count(css("#chain-panel")))
    == ("A", "", 0)
  tab.click("Accept chain A")
  expect figures(tab) == ["2 of 2", "−6 min", "−2.4 km"]
}

test "a sheet with a mistake can't be loaded, and the draft outlasts Escape but not Cancel" {
  tab = open_small_town()
  tab.click("Load plans")
  tab.type("New plan", "rider,driver\nAna,C1\nBen,C1")
  expect tab.is_visible("Line 3: C1 is already sent to Ana.") and tab.is_disabled("Untangle these")
  tab.type("City", "")
  expect tab.count(css(".check", text: "This is checked once the city is right.")) == 2
  tab.press_in("Name of this moment", "escape")
  expect listed_letters(tab) == "ABCDE"
  tab.click("Load plans")
  expect tab.value("City") == ""
  tab.click("Cancel")
  tab.click("Load plans")
  expect tab.is_enabled("Untangle these")
}

test "a file that isn't text, or is huge, is refused and leaves the sheet as it was" {
  tab = open_small_town()
  tab.click("Load plans")
  tab.add_file("photo.csv", "text/csv", [0xff, 0xd8, 0xff])
  tab.drop_files(css(".sheet:nth-child(1)"), ["photo.csv"])
  expect becomes_true(5s, () => tab.is_visible("photo.csv isn’t UTF-8 text."))
  tab.add_file("huge.csv", "text/csv", "x".repeat(500_001).bytes)
  tab.drop_files(css(".sheet:nth-child(1)"), ["huge.csv"])
  expect becomes_true(5s, () => tab.is_visible("huge.csv is too large to be a sheet."))
  expect tab.is_visible("10 riders and 11 drivers")
}

test "loading the same sheets again keeps the decisions" {
  tab = open_small_town()
  tab.click("Accept chain D")
  load(tab)
  expect accepted_letters(tab) == "D"
}
