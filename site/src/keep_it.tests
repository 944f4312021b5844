// Taking back a Forget.
import test_tabs { BrowserTab, css, open_tab }
import ./page_helpers { accepted_letters, fill, forget_in, open_first_chain, pick, set_limit }

with test_tabs

const note_field = "Note for the report"

fn work_on(tab: BrowserTab) {
  tab.click("Accept chain A")
  open_first_chain(tab)
  fill(tab, note_field, "Earlier")
  set_limit(tab, "Longest delay", "60")
}

// The accepted chains, the note on chain A, and the longest delay.
fn work_shown(tab: BrowserTab) -> (Text, Text, Text) {
  open_first_chain(tab)
  (accepted_letters(tab), tab.value(note_field), tab.value("Longest delay"))
}

fn says_it_is_gone(tab: BrowserTab) -> Bool {
  tab.screen().contains("earlier work can’t come back")
}

fn morning_opened_afresh() -> BrowserTab {
  tab = open_tab("/")
  work_on(tab)
  pick(tab, "Quiet night")
  forget_in(tab, "Weekday morning")
  pick(tab, "Weekday morning")
  tab
}

test "Keep it brings back the work on a moment that has been opened afresh" {
  set_time_limit(2m)
  tab = morning_opened_afresh()
  tab.click("Keep it")
  expect work_shown(tab) == ("A", "Earlier", "60") and not says_it_is_gone(tab)
  tab.reload()
  expect work_shown(tab) == ("A", "Earlier", "60")
  pick(tab, "Quiet night")
  tab.click(css("#moment"))
  expect tab.is_visible("1 accepted, 1 note, 1 limit")
}

test "Keep it leaves new work as it is, and says that the earlier work can't come back" {
  set_time_limit(2m)
  tab = morning_opened_afresh()
  tab.click("Accept chain B")
  tab.click("Keep it")
  expect work_shown(tab) == ("B", "", "") and says_it_is_gone(tab)
}
