import test_tabs { becomes_true, css, open_tab, wait }
import ./helpers { largest_city, paying_town, slow_town }
import ./page_helpers {
  accepted_letters, downloaded_plan, downloaded_report, figures, listed_letters, load, note_field,
  open_on, open_small_town, open_title, pick, set_limit,
}

with test_tabs

test "decisions outlast a reload" {
  tab = open_small_town()
  tab.click("Accept chain D")
  tab.reload()
  expect accepted_letters(tab) == "D"
}

test "saved work that makes no sense gives way to the first moment" {
  set_time_limit(2m)
  tab = open_small_town()
  saved = tab.stored(:local, "work") else panic("the town was saved")
  (right, wrong) = each(
    (`"accepted":[]`, `"accepted":[5]`),
    (`"accepted":[]`, `"accepted":[1,1]`),
    ("Ana,C1", "Ana,C2"),
  )
  tab.store(:local, "work", saved.replace(right, wrong))
  tab.reload()
  expect tab.is_visible("Weekday morning")
}

const two_riders =
  "kind,name,x,y,seconds\nrider,Ana,0,0,0\nrider,Ben,9,0,0\ndriver,C1,8,0,0\ndriver,C2,2,0,0\n"

test "sheets can be typed or dropped, and then replace the moment and its decisions" {
  set_time_limit(2m)
  tab = open_small_town()
  tab.click("All new")
  tab.click("Chain E, Clear loss")
  tab.click("Load plans")
  expect tab.texts(css(".check"))
    == ["10 riders and 11 drivers", "Serves 8 of 10", "Serves 8 of 10"]
  tab.type("City", two_riders)
  tab.type("Old plan", "rider,driver\nAna,C1\nBen,C2")
  tab.add_file("new.csv", "text/csv", "rider,driver\r\nAna,C2\r\nBen,C1\r\n".bytes)
  tab.drop_files(css(".sheet:nth-child(3)"), ["new.csv"])
  expect becomes_true(5s, () => tab.is_enabled("Untangle these"))
  tab.type("Name of this moment", " ")
  tab.click("Untangle these")
  expect open_title(tab) == "Untitled moment"
  expect (listed_letters(tab), accepted_letters(tab), tab.count(css("#chain-panel")))
    == ("A", "", 0)
  tab.click("Accept chain A")
  expect figures(tab) == ["2 of 2", "−6 min", "−2.4 km"]
}

test "a sheet with a mistake can't be loaded, and the draft outlasts Escape but not Cancel" {
  tab = open_small_town()
  tab.click("Load plans")
  tab.type("New plan", "rider,driver\nAna,C1\nBen,C1")
  expect tab.is_visible("Line 3: C1 is already sent to Ana.") and tab.is_disabled("Untangle these")
  tab.type("City", "")
  expect tab.count(css(".check", text: "This is checked once the city is right.")) == 2
  tab.press_in("Name of this moment", "escape")
  expect listed_letters(tab) == "ABCDE"
  tab.click("Load plans")
  expect tab.value("City") == ""
  tab.click("Cancel")
  tab.click("Load plans")
  expect tab.is_enabled("Untangle these")
}

test "a file that isn't text, or is huge, is refused and leaves the sheet as it was" {
  tab = open_small_town()
  tab.click("Load plans")
  tab.add_file("photo.csv", "text/csv", [0xff, 0xd8, 0xff])
  tab.drop_files(css(".sheet:nth-child(1)"), ["photo.csv"])
  expect becomes_true(5s, () => tab.is_visible("photo.csv isn’t UTF-8 text."))
  tab.add_file("huge.csv", "text/csv", "x".repeat(500_001).bytes)
  tab.drop_files(css(".sheet:nth-child(1)"), ["huge.csv"])
  expect becomes_true(5s, () => tab.is_visible("huge.csv is too large to be a sheet."))
  expect tab.is_visible("10 riders and 11 drivers")
}

test "loading the same sheets again keeps the decisions" {
  tab = open_small_town()
  tab.click("Accept chain D")
  load(tab)
  expect accepted_letters(tab) == "D"
}

test "Undo takes back flips and a change of moment, and Redo repeats them" {
  tab = open_small_town()
  tab.click("All old")
  expect tab.is_disabled("Undo")
  tab.click("Accept chain D")
  pick(tab, "Invent another")
  expect figures(tab)[0].ends_with("of 28")
  tab.click("Undo")
  expect (listed_letters(tab), accepted_letters(tab)) == ("ABCDE", "D")
  tab.click("Undo")
  expect accepted_letters(tab) == "" and tab.is_disabled("Undo")
  tab.click("Redo")
  expect accepted_letters(tab) == "D"
}

test "opening another moment closes the chain, though that moment has one of the same letter" {
  tab = open_small_town()
  tab.click("Chain A, Clear gain")
  pick(tab, "Stadium")
  expect (tab.count(css("#chain-panel")), tab.count(css("#welcome"))) == (0, 1)
}

test "two tabs share the work, and neither can undo the other's" {
  first = open_small_town()
  second = open_tab("/")
  first.click("Accept chain A")
  first.click("Chain E, Clear loss")
  expect becomes_true(5s, () => accepted_letters(second) == "A")
  second.click("Accept chain C")
  expect becomes_true(5s, () => accepted_letters(first) == "AC")
  expect first.is_disabled("Undo")

  // This moment has no chain E.
  pick(second, "Quiet night")
  expect becomes_true(5s, () => listed_letters(first) == "ABCD")
  expect first.count(css("#chain-panel")) == 0
}

test "a note stays with its own chain, through Undo, another moment and a reload" {
  tab = open_small_town()
  tab.click("Chain A, Clear gain")
  tab.click("Take new")
  tab.type(note_field, "Crossed routes")
  tab.click("Chain B, Strands a rider")
  expect tab.value(note_field) == ""
  tab.click("Undo")
  pick(tab, "Invent another")
  tab.click("Undo")
  tab.reload()
  tab.click("Chain A, Clear gain")
  expect (tab.value(note_field), accepted_letters(tab)) == ("Crossed routes", "")
}

test "the downloads have the blend, the chosen examples and the notes" {
  tab = open_small_town()
  tab.click("Accept chain B")
  tab.click("Chain D, Trade-off")
  tab.click("Export as an example")
  tab.type(note_field, "Worth the detour")
  tab.click("Export")
  expect tab.is_visible("This blend strands 1 rider whom the old plan serves: Dee.")
  tab.click("Include chain A")
  (plan, html) = (downloaded_plan(tab), downloaded_report(tab))
  expect plan.contains("\nDee,,stranded,,,B,new\nEli,C4,served,40,200,B,new\n")
  expect html.contains("Chain D: Trade-off") and html.contains("Worth the detour")
  expect html.contains("Chain B: A false economy") and not html.contains("Chain A:")
}

test "the keys step through the chains, flip one and undo that, but not while a note is typed" {
  tab = open_small_town()
  tab.press("f")
  tab.press("k")
  tab.press("f")
  tab.press("j")
  tab.press("f")
  expect accepted_letters(tab) == "AE"
  tab.press("ctrl+z")
  tab.press_in(note_field, "f")
  expect accepted_letters(tab) == "E"
  tab.press_in("Take new", "escape")
  expect tab.is_visible("8 differences, in 5 chains")
  tab.press("?")
  expect tab.is_visible("Flip the chain between old and new")
}

test "on a phone nothing runs off the side, and a chain that's opened comes into view" {
  tab = open_tab("/")
  tab.resize(390, 800)
  switch = tab.bounding_box("Accept chain A")
  expect switch.x + switch.width <= 390.0
  tab.click("Chain J, Trade-off")
  expect becomes_true(5s, () => 0.0 <= tab.bounding_box("Take new").y <= 780.0)
  expect not tab.overflows_horizontally(css("html"))
}

test "a long name is whole in the steps and the downloads, and fits a phone" {
  set_time_limit(2m)
  name = each("123e4567-e89b-12d3-a456-426614174000".text(), "W".repeat(40))
  tab = open_on(slow_town(ben: name))
  tab.resize(390, 800)
  tab.click("All new")
  expect figures(tab) == ["2 of 3", "+9 min 30 s", "+3.6 km"]
  tab.click("Chain B, Strands a rider")
  expect tab.texts(css(".sentence"))[0] == "{name} loses C3, and gets no other."
  expect not tab.overflows_horizontally(css("html, #chain-panel"))

  tab.click("Export")
  expect not tab.overflows_horizontally(css("dialog"))
  expect downloaded_plan(tab).contains(name) and downloaded_report(tab).contains(name)
  tab.click("Close")

  tab.click("Load plans")
  tab.type("Old plan", "rider,driver")
  expect tab.is_visible("Not listed, so no car: Ana, {name}, Cy")
  expect not tab.overflows_horizontally(css("dialog"))
}

test "four figures, four buttons, the limits and their warnings fit a phone" {
  set_time_limit(2m)
  tab = open_on(paying_town(ben: "123e4567-e89b-12d3-a456-426614174000"))
  tab.resize(each(320, 390), 800)
  tab.click("All new")
  set_limit(tab, "Longest delay", "0")
  set_limit(tab, "Extra empty driving", "soon")
  tab.click("Chain A, Clear gain")
  expect tab.is_visible("Over your limits: A, F, H") and tab.is_visible("Best blend")
  for part in ["html", ".scoreboard", ".limits", ".chains header", "#chain-table", "#chain-panel"] {
    expect not tab.overflows_horizontally(css(part))
  }
}

test "no run of random steps breaks the page" {
  set_time_limit(3m)
  open_small_town().run_random_steps(80)
}

test "the largest city can be opened, blended, untangled and exported" {
  set_time_limit(3m)

  // Each loop of two adds two blocks.
  tab = open_on(largest_city(2))
  tab.set_frame_rate(4)
  tab.click("All new")
  expect figures(tab) == ["500 of 500", "+250 min", "+100.0 km"]
  tab.click("Accept chain A")
  expect figures(tab) == ["500 of 500", "+249 min", "+99.6 km"]
  tab.click("Untangled")
  wait(2s)
  expect tab.count(css(".backing")) == 250
  tab.click("Export")
  expect downloaded_report(tab).contains("accepts 249 of 250 chains")
}
