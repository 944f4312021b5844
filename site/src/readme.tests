// Follows README.md's first example, taking its sheets and its answers from that file.
import test_tabs { css, open_tab }
import ./page_helpers { downloaded_plan, listed_letters, load }
import ./work { Source }

const readme: Str = embed "../../README.md"

fn csv_blocks() -> List<Text> {
  readme.split_text("```csv\n").list()[1..].map(block => block.cut_text("```").0.text())
}

fn has_row(cells: [Text]) -> Bool { readme.contains("\n| {cells.join(" | ")} |\n") }

test "the example loads as it's shown, and gives those chains, figures and CSV" with test_tabs {
  set_time_limit(2m)
  [city, old_plan, new_plan, exported] = csv_blocks() else panic("there are four sheets")
  tab = open_tab("/")
  load(tab, sheets: Source { city, old_plan, new_plan }, name: "Example")
  expect listed_letters(tab) == "AB"
  rows = tab.texts(css(".chain-table td:not(:last-child)")).chunks(5).map(cells => cells.list())
  expect rows.size == 2 and has_row(rows[0]) and has_row(rows[1])

  tab.click("Accept chain A")
  expect has_row(tab.texts(css(".scoreboard dt")))
  expect has_row(tab.texts(css(".scoreboard .figure")))
  expect readme.contains("\"{tab.texts(css("#waiting .average"))[0]}\"")

  tab.click("Export")
  expect downloaded_plan(tab) == "\u{feff}{exported}"
}
