import test_tabs { css, open_tab }
import ./helpers { short_town }
import ./page_helpers {
  downloaded_plan, downloaded_report, fill, kept_in_menu, note_field, open_chain, open_on,
  open_small_town, pick,
}
import ./work { Work }

with test_tabs

test "each chain is offered with its own title and gist" {
  tab = open_on(short_town())
  tab.click("Export")
  expect tab.texts(css(".examples label > :not(input)")).chunks(3).map(row => row.join(" | ")) == [
    "A | The biggest saving | −6 min waiting, −2.4 km empty",
    "B | Strands a rider | Strands a rider, so it’s not a saving",
    "C | A false economy | Strands a rider, so it’s not a saving",
    "D | Room for one more | 0 s waiting, +0.6 km empty",
    "E | Strands a rider | Strands a rider, so it’s not a saving",
  ]
}

test "the warning follows the blend, and names all whom it strands" {
  tab = open_on(short_town())
  tab.click("Easy wins")
  tab.click("Export")
  expect tab.count(css(".export .danger")) == 0
  tab.click("Close")
  tab.click("Accept chain B")
  tab.click("Accept chain C")
  tab.click("Export")
  expect tab.is_visible("This blend strands 2 riders whom the old plan serves: Cal, Ed.")
  expect tab.count(css(".export .danger")) == 1
  expect tab.is_visible(
    "It follows the new plan on 4 of 5 chains, and the old plan everywhere else."
  )
}

test "both downloads are of the blend on the screen, to the last byte" {
  town = short_town()
  tab = open_on(town)
  tab.click("All new")
  tab.click("Accept chain B")
  tab.click("Accept chain D")
  tab.click("Undo")
  tab.click("Export")

  work = Work { ..Work.on("Small town", town), accepted: [0, 2, 3, 4] }
  expect downloaded_plan(tab) == "\u{feff}{blended.as_csv(town, work.accepted)}"
  expect downloaded_report(tab) == report(work, town)
}

test "the downloads have the blend, the chosen examples and the notes" {
  tab = open_small_town()
  tab.click("Accept chain B")
  tab.click("Chain D, Trade-off")
  tab.click("Export as an example")
  tab.type(note_field, "Worth the detour")
  tab.click("Export")
  expect tab.is_visible("This blend strands 1 rider whom the old plan serves: Dee.")
  tab.click("Include chain A")
  (plan, html) = (downloaded_plan(tab), downloaded_report(tab))
  expect plan.contains("\nDee,,stranded,,,B,new\nEli,C4,served,40,200,B,new\n")
  expect html.contains("Chain D: Trade-off") and html.contains("Worth the detour")
  expect html.contains("Chain B: A false economy") and not html.contains("Chain A:")
}

test "a note on a chain that isn't an example is kept and counted, but isn't in the report" {
  set_time_limit(2m)
  tab = open_tab("/")
  open_chain(tab, "A")
  fill(tab, note_field, "Crossed routes")
  tab.click("Export as an example")
  tab.click("Export")
  expect not downloaded_report(tab).contains("Crossed routes")
  tab.click("Close")

  pick(tab, "Quiet night")
  expect kept_in_menu(tab) == ["Weekday morning 0 accepted, 1 note"]
  pick(tab, "28 riders")
  open_chain(tab, "A")
  tab.click("Export as an example")
  expect tab.value(note_field) == "Crossed routes"
}
