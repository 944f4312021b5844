import test_tabs { BrowserTab, becomes_true, css, open_tab }
import ./helpers { average_town, paying_town }
import ./page_helpers { accepted_letters, open_on, pick, set_limit }

with test_tabs

fn entries(tab: BrowserTab) -> List<Text> { Limit.all.map(limit => tab.value(limit.label)) }

fn refused_entries(tab: BrowserTab) -> List<Text> { tab.texts(css(".limits p:not(:empty)")) }

test "a wrong entry is refused beside its field, and the earlier limit stays" {
  tab = open_on(paying_town())
  expect entries(tab) == ["", "", ""]
  for entry in ["−1", "-1", "1.5", "7201", "soon"] {
    set_limit(tab, "Longest delay", "119")
    expect refused_entries(tab).is_empty()
    set_limit(tab, "Longest delay", entry)
    expect tab.texts(css("#limit-delay p")) == ["Not changed. Enter whole seconds, 0 to 7200."]
    expect entries(tab) == ["119", "", ""]
  }

  for entry in ["0.25", "1000.1"] {
    set_limit(tab, "Extra empty driving", entry)
    expect tab.texts(css("#limit-driving p"))
      == ["Not changed. Enter 0 to 1000, with at most one decimal."]
    expect entries(tab) == ["119", "", ""]
  }

  tab.reload()
  expect entries(tab) == ["119", "", ""]
}

test "each moment has its own limits, even an invented one with nothing else changed" {
  tab = open_on(paying_town())
  set_limit(tab, "Longest delay", "119")
  set_limit(tab, "Extra empty driving", "lots")
  pick(tab, "Quiet night")
  expect entries(tab) == ["", "", ""] and refused_entries(tab).is_empty()
  set_limit(tab, "Longest wait", "300")
  for _ in 0..2 {
    pick(tab, "Small town")
    expect entries(tab) == ["119", "", ""]
    pick(tab, "10 riders")
    expect entries(tab) == ["", "300", ""]
    tab.reload()
  }
}

test "the menu counts the limits of a moment that was left, and fits a phone" {
  set_time_limit(2m)
  (count, ending) = each((0, ""), (1, ", 1 limit"), (2, ", 2 limits"), (3, ", 3 limits"))
  tab = open_on(average_town())
  tab.resize(320, 800)
  for limit in Limit.all[..count] { set_limit(tab, limit.label, "0") }
  pick(tab, "Quiet night")
  tab.click(css("#moment"))
  progress = css("[role=menuitem] small", showing: "accepted")
  expect tab.texts(progress) == ["0 accepted, 0 notes{ending}"]
  box = tab.bounding_box(progress)
  expect box.x + box.width <= 320.0
}

test "a limit flips nothing, and follows Undo and Redo" {
  tab = open_on(paying_town())
  tab.click("Accept chain A")
  set_limit(tab, "Extra empty driving", "2")
  set_limit(tab, "Longest delay", "0")
  set_limit(tab, "Longest delay", "soon")
  expect (entries(tab), accepted_letters(tab)) == (["0", "", "2.0"], "A")
  tab.click("Undo")
  expect entries(tab) == ["", "", "2.0"] and refused_entries(tab).is_empty()
  tab.click("Undo")
  expect (entries(tab), accepted_letters(tab)) == (["", "", ""], "A")
  tab.click("Redo")
  expect entries(tab) == ["", "", "2.0"]
}

test "two tabs that each have an entry under way keep both limits" {
  first = open_on(paying_town())
  second = open_tab("/")
  first.type("Longest delay", "60")
  second.type("Longest wait", "90")
  first.press_in("Longest delay", "enter")
  expect becomes_true(5s, () => second.value("Longest delay") == "60")
  second.press_in("Longest wait", "enter")
  expect becomes_true(5s, () => entries(first) == ["60", "90", ""])
}
