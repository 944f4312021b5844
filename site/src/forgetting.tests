// Forget. keep_it.tests has the ways of taking it back once the moment has been opened again.
import test_tabs { css, open_tab }
import ./page_helpers { accepted_letters, forget_in, open_small_town, open_title, pick }

with test_tabs

test "earlier work can be forgotten, and that can be taken back" {
  tab = open_small_town()
  pick(tab, "Quiet night")
  forget_in(tab, "Small town")
  is_kept = each(true, false)
  if is_kept { tab.click("Keep it") }
  tab.reload()
  tab.click(css("#moment"))
  expect tab.count(css("[role=menuitem]", showing: "Small town")) == Int(is_kept)
}

test "Undo goes back to a moment that has been forgotten, and saves it again" {
  tab = open_tab("/")
  tab.click("Accept chain A")
  pick(tab, "Quiet night")
  forget_in(tab, "Weekday morning")
  tab.click("Undo")
  expect (open_title(tab), accepted_letters(tab)) == ("Weekday morning", "A")
  tab.reload()
  expect (open_title(tab), accepted_letters(tab)) == ("Weekday morning", "A")
}
