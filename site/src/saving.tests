// What's saved has to outlast a lack of room, reloads and other tabs.
import test_tabs { BrowserTab, open_tab }
import ./helpers { costly_city, monday }
import ./page_helpers {
  accepted_letters, fill, forget_in, hear, leave_room, load, make_room, open_first_chain, open_title,
  pick,
}

with test_tabs

const note_field = "Note for the report"

// The open moment's name, its accepted chains, and the note on chain A.
fn work_shown(tab: BrowserTab) -> (Text, Text, Text) {
  open_first_chain(tab)
  (open_title(tab), accepted_letters(tab), tab.value(note_field))
}

test "a reload opens the work that was saved on leaving, and not an older version" {
  set_time_limit(2m)
  tab = open_tab("/")
  open_first_chain(tab)
  fill(tab, note_field, "a".repeat(200))
  pick(tab, "Quiet night")
  pick(tab, "28 riders")
  open_first_chain(tab)
  leave_room(tab, 150)
  fill(tab, note_field, "b".repeat(300))
  tab.click("Accept chain B")
  pick(tab, "Rainy rush hour")
  expect open_title(tab) == "Rainy rush hour"

  tab.reload()
  expect work_shown(tab) == ("Weekday morning", "B", "b".repeat(300))
  pick(tab, "Quiet night")
  make_room(tab)
  tab.reload()
  pick(tab, "28 riders")
  expect work_shown(tab) == ("Weekday morning", "B", "b".repeat(300))
}

test "if what was open can't be read, the first moment opens with its own work" {
  set_time_limit(2m)
  tab = open_tab("/")
  tab.click("Accept chain B")
  pick(tab, "Quiet night")
  tab.store(:local, "work", "spoiled")
  tab.reload()
  expect work_shown(tab) == ("Weekday morning", "B", "")
}

test "a tab that opened a moment unsaved leaves the work that another has since saved on it" {
  set_time_limit(3m)
  first = open_tab("/")
  load(first, "Spare", costly_city(size: 101))
  load(first, "Big", costly_city(size: 100))
  load(first, "Small", monday())
  pick(first, "Big")
  pick(first, "Small")
  leave_room(first, 2000)
  pick(first, "Big")

  second = open_tab("/")
  forget_in(second, "Spare")
  pick(second, "Big")
  second.click("Accept chain A")
  open_first_chain(second)
  second.click("Export as an example")
  fill(second, note_field, "Saved")
  pick(second, "Small")
  hear(first, second)
  second.close()

  pick(first, "Quiet night")
  first.reload()
  pick(first, "Big")
  expect accepted_letters(first) == "A"
  expect work_shown(first) == ("Big", "A", "Saved")
  pick(first, "Small")
  expect open_title(first) == "Small"
}
