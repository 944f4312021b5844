// A test can't see a drawn color, so these look up each class's color in the style sheets' text.
import test_tabs { css }
import ./helpers { slow_town }
import ./page_helpers { open_on }
import ./report { report }
import ./work { Work }

const main_sheet: Str = embed "../style.css"
const panel_sheet: Str = embed "chain_panel.css"
const table_sheet: Str = embed "chain_table.css"
const map_sheet: Str = embed "city_map.css"
const scoreboard_sheet: Str = embed "scoreboard.css"
const page_sheets = [main_sheet, panel_sheet, table_sheet, map_sheet, scoreboard_sheet].join("\n")

// What each rule that mentions the selector sets this property to.
fn values(sheet: Str, selector: Str, property: Str) -> List<Text> {
  var found = List<Text>()
  for rule in sheet.split('}') {
    (selectors, some(declarations)) = rule.cut_last('{') else continue
    if not selectors.contains(selector) { continue }
    for declaration in declarations.split(';') {
      (name, some(value)) = declaration.cut(':') else continue
      if name.trim() == property { found.push(value.trim()) }
    }
  }

  found
}

type Hue = red | green | other

// The hue of each color in these values, which are written as #rrggbb.
fn hues(colors: [Text]) -> List<Hue> {
  colors.join(" ").split('#').list()[1..].map(digits => {
    [red, green, blue] = [0, 2, 4].filter_map(at => digits[at..at + 2].parse_digits(16))
      else panic("a color has six digits")
    if red > max(green, blue) + 80 { return Hue.red }
    if green > max(red, blue) { Hue.green } else { Hue.other }
  })
}

test "the page gives a stranding chain's words the color for bad news" with test_tabs {
  tab = open_on(slow_town())
  tab.click("All new")
  tab.click("Chain B, Strands a rider")
  expect tab.texts(css(".verdict-strands")) == ["Strands a rider", "Strands a rider"]
  expect tab.texts(css(".chain-table .tone-bad")) == ["Not a saving", "+3.8 km", "Stranded"]
  for selector in [".tone-bad", ".verdict-strands"] {
    expect values(page_sheets, selector, "color") == ["var(--bad)"]
  }
}

test "bad news is red and good news is green, in light and in dark" {
  expect hues(values(page_sheets, "", "--bad")) == [:red, :red]
  expect hues(values(page_sheets, "", "--good")) == [:green, :green]
  expect values(page_sheets, ".tone-plain", "color").is_empty()
}

test "the report's Not a saving is red" {
  html = report(Work { ..Work.on("Slow", slow_town()), accepted: [0, 1] }, slow_town())
  expect html.contains("<span class='bad'>Not a saving</span>")
  expect hues(values(html, ".bad", "color")) == [:red]
  expect hues(values(html, ".good", "color")) == [:green]
  expect values(html, ".plain", "color").is_empty()
}
