import test_tabs { BrowserTab, css }
import ./city { City }
import ./helpers {
  average_town, costly_city, driver, paying_town, plan_of, rider, short_town, slow_town,
}
import ./page_helpers { figures, listed_letters, open_on, open_small_town, set_limit, worst_delay }
import ./study { Study }
import ./words

with test_tabs

// The short town's chains, as they were worked out by hand.
data Chain { letter: Text, stranded: Int, picked_up: Int, wait: Int, meters: Int }

const chains: List<Chain> = [
  Chain { letter: "A", stranded: 0, picked_up: 0, wait: -360, meters: -2400 },
  Chain { letter: "B", stranded: 1, picked_up: 1, wait: 0, meters: -1400 },
  Chain { letter: "C", stranded: 1, picked_up: 1, wait: 0, meters: -2000 },
  Chain { letter: "D", stranded: 0, picked_up: 1, wait: 0, meters: 600 },
  Chain { letter: "E", stranded: 1, picked_up: 0, wait: 0, meters: -1000 },
]

test "every blend that strands a rider warns, whether it newly serves fewer, as many or more" {
  set_time_limit(2m)
  tab = open_on(short_town())
  var blend = List<Chain>()

  // Flipping the chains in this order visits all of their blends.
  for letter in "A B A C A B A D A B A C A B A E A B A C A B A D A B A C A B A E".words() {
    tab.click("Accept chain {letter}")
    blend = chains.filter(it => blend.has(it) != (it.letter == letter))
    (stranded, picked_up) = (blend.sum(it => it.stranded), blend.sum(it => it.picked_up))
    (wait, meters) = (blend.sum(it => it.wait), blend.sum(it => it.meters))

    expect tab.texts(css("#served .figure")) == ["{6 + picked_up - stranded} of 9"]
    expect tab.texts(css("#served .danger")) == counted(stranded, "stranded")
    expect tab.texts(css("#served .success")) == counted(picked_up, "newly served")
    expect tab.is_visible("The same riders as the old plan") == (stranded + picked_up == 0)

    note = if stranded > 0 {
      "Stranding chains add delays, never savings"
    } else {
      "For riders with a car in both"
    }

    // The old plan's six riders wait 1530 s in all.
    after = if stranded > 0 { "Stranded".text() } else { words.duration((1530 + wait) / 6) }
    expect tab.texts(css("#waiting dd"))
      == [words.signed_duration(wait), note, "Average wait 4 min 15 s → {after}"]
    expect tab.is_visible(note) and tab.is_visible(css("#served .danger")) == (stranded > 0)
    expect tab.count(css("#waiting .tone-bad")) == 2 * Int(stranded > 0)
    expect tab.count(css("#waiting .tone-good")) == 2 * Int(stranded == 0 and wait < 0)

    expect tab.texts(css("#driving dd"))
      == [words.driving_figure(meters, 0).text, "8.0 km → {words.distance(8000 + meters)}"]
    expect tab.count(css("#driving .tone-good")) == Int(stranded == 0 and meters < 0)
  }
}

fn counted(count: Int, what: Str) -> List<Text> {
  if count > 0 { ["{count} {what}"] } else { [] }
}

test "a stranding chain's delay is in the blend's waiting, and the chain is still not a saving" {
  tab = open_on(slow_town())
  tab.click("All new")
  expect figures(tab) == ["2 of 3", "+9 min 30 s", "+3.6 km"]
  expect tab.is_visible("1 stranded")
    and tab.is_visible("Stranding chains add delays, never savings")
  tab.click("Accept chain A")
  expect figures(tab)[1] == "+10 min"
  expect tab.texts(css(".chain-table td:nth-child(3)")) == ["−30 s", "Not a saving"]
  tab.click("Chain B, Strands a rider")
  expect tab.texts(css(".summary.warning-box")) == [
    "Ben is left with no car. That wait has no end, so the chain is not a saving, "
      + "however the other figures look. The others’ total waiting is up 10 min.",
  ]
  tab.click("How it works")
  expect tab.has_text(css(".help"), "Stranding chains add delays, never savings")
}

test "one stranding chain's saving doesn't cancel another's delay" {
  tab = open_on(slow_town(has_chain_c: true))
  tab.click("All new")
  expect figures(tab)[1] == "+9 min 30 s"
  tab.click("Accept chain B")
  expect figures(tab)[1] == "−30 s" and tab.count(css(".scoreboard .tone-good")) == 0
  tab.click("Accept chain A")
  expect figures(tab)[1] == "0 s"
  tab.click("Chain C, Strands a rider")
  expect tab.texts(css(".summary"))[0].ends_with("however the other figures look.")
  for _ in 0..2 {
    tab.click("Waiting")
    expect listed_letters(tab) == "ABC"
  }
}

test "within a stranding chain, one rider's saving is set against another's delay" {
  city = City {
    riders: [rider("Ana", 0, 0, 0), rider("Ben", 10, 0, 0), rider("Cy", 22, 0, 0)],
    drivers: [driver("C1", 8, 0, 0), driver("C2", 14, 0, 0), driver("C3", 22, 2, 0)],
  }

  tab = open_on(Study(city, plan_of([0, 1, 2]), plan_of([none, 0, 1])))
  tab.click("Accept chain A")
  expect figures(tab)[1] == "+2 min"
}

test "the note on stranding chains doesn't push the map down" {
  tab = open_on(slow_town())
  before = tab.bounding_box(css("#map"))
  tab.click("All new")
  expect tab.bounding_box(css("#map")) == before
}

test "the fourth figure is the blend's worst delay, with its rider's name" {
  tab = open_on(paying_town())
  expect worst_delay(tab) == ["None", "Nobody waits longer"]
  tab.click("Easy wins")
  expect worst_delay(tab) == ["+2 min", "Ana"]
  tab.click("All new")
  expect worst_delay(tab) == ["Stranded", "Gus"]
}

// Phones, and each layout of the scoreboard at its narrowest.
const all_widths = [320, 390, 568, 904, 1050, 1234, 1280, 1555]

// Where the map is on the page, however far that has scrolled, in a window of each width.
fn map_places(tab: BrowserTab, widths: [Int]) -> List<(F64, F64)> {
  widths.map(width => {
    tab.resize(width, 800)
    for part in ["html", ".scoreboard", "#waiting", "#driving", "#worst"] {
      expect not tab.overflows_horizontally(css(part))
    }

    (map, top) = (tab.bounding_box(css("#map")), tab.bounding_box(css(".top-bar")))
    ((map.y - top.y).round(), map.height.round())
  })
}

// These riders all wait 0 s in the old plan, and over five hours in the new.
fn distant_city() -> Study {
  city = City {
    riders: List.filled_by(40, n => rider("{"W".repeat(38)}{n}", 0, 0, 0)),
    drivers: List.filled_by(40, n => driver("O{n}", 0, 0, 0))
      + List.filled_by(40, n => driver("N{n}", 99, 99, 7199)),
  }

  old_drivers = List.filled_by(40, n => some(Size(n)))
  Study(city, plan_of(old_drivers), plan_of(List.filled_by(40, n => some(Size(n + 40)))))
}

test "no figure, name or warning is long enough to move the map" {
  set_time_limit(3m)
  tab = open_on(each(average_town(), short_town(), distant_city()))
  set_limit(tab, "Longest delay", "0")
  set_limit(tab, "Extra empty driving", "0")
  before = map_places(tab, all_widths)
  for button in ["Accept chain A", "All new"] {
    tab.click(button)
    expect map_places(tab, all_widths) == before
  }
}

test "an average of over an hour can be read on a phone, and doesn't move the map" {
  set_time_limit(3m)
  tab = open_on(costly_city())
  set_limit(tab, "Extra empty driving", "1000")
  before = map_places(tab, [320, 390])
  tab.click("Best blend")
  expect tab.texts(css("#waiting .average")) == ["Average wait 77 min 12 s → 34 min 28 s"]
  expect map_places(tab, [320, 390]) == before
}

test "flipping chains changes the blend's figures, and flipping back restores them" {
  tab = open_small_town()
  expect figures(tab) == ["8 of 10", "0 s", "0.0 km"]
  tab.click("Accept chain C")
  tab.click("Accept chain A")
  expect figures(tab) == ["9 of 10", "−3 min", "−0.8 km"]
  expect tab.is_visible("1 newly served") and tab.is_visible("5.2 km → 4.4 km")
  expect tab.is_visible("2 of 5 chains accepted")
  tab.click("Accept chain A")
  tab.click("Accept chain C")
  expect figures(tab) == ["8 of 10", "0 s", "0.0 km"]
}

test "accepting a chain that strands a rider saves no waiting, and turns nothing green" {
  tab = open_small_town()
  tab.click("Accept chain A")
  expect tab.texts(css(".scoreboard .tone-good")) == ["−4 min", "2 min 16 s", "−1.6 km"]
  tab.click("Accept chain B")
  expect figures(tab) == ["7 of 10", "−4 min", "−3.8 km"]
  expect tab.is_visible("1 stranded")
    and tab.is_visible("Stranding chains add delays, never savings")
  expect tab.count(css(".scoreboard .tone-good")) == 0
}
