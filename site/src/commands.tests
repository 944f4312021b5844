import test_tabs
import ./page_helpers { accepted_letters, note_field, open_small_town }

with test_tabs

test "the keys step through the chains, flip one and undo that, but not while a note is typed" {
  tab = open_small_town()
  tab.press("f")
  tab.press("k")
  tab.press("f")
  tab.press("j")
  tab.press("f")
  expect accepted_letters(tab) == "AE"
  tab.press("ctrl+z")
  tab.press_in(note_field, "f")
  expect accepted_letters(tab) == "E"
  tab.press_in("Take new", "escape")
  expect tab.is_visible("8 differences, in 5 chains")
  tab.press("?")
  expect tab.is_visible("Flip the chain between old and new")
}
