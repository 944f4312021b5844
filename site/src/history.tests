// Undo and Redo.
import test_tabs
import ./page_helpers {
  accepted_letters, figures, listed_letters, note_field, open_small_town, open_title, pick,
}

with test_tabs

test "Undo takes back flips and a change of moment, and Redo repeats them" {
  tab = open_small_town()
  tab.click("All old")
  expect tab.is_disabled("Undo")
  tab.click("Accept chain D")
  pick(tab, "Invent another")
  expect figures(tab)[0].ends_with("of 28")
  tab.click("Undo")
  expect (listed_letters(tab), accepted_letters(tab)) == ("ABCDE", "D")
  tab.click("Undo")
  expect accepted_letters(tab) == "" and tab.is_disabled("Undo")
  tab.click("Redo")
  expect accepted_letters(tab) == "D"
}

test "Undo to an earlier visit keeps a note from a later one" {
  tab = open_small_town()
  pick(tab, "Quiet night")
  pick(tab, "Small town")
  tab.click("Chain A, Clear gain")
  tab.type(note_field, "Later")
  tab.click("Undo")
  tab.click("Undo")
  tab.click("Chain A, Clear gain")
  expect (open_title(tab), tab.value(note_field)) == ("Small town", "Later")
}
