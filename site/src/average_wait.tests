import test_tabs { BrowserTab, css }
import ./city { City }
import ./helpers { average_town, driver, plan_of, rider, short_town, small_town, unserved_town }
import ./page_helpers {
  accepted_letters, downloaded_report, figures, open_chain, open_on, set_limit,
}
import ./study { Study }
import ./words { Tone }

with test_tabs

// Each average in that part of the page, with its second figure's color.
fn averages(tab: BrowserTab, part: Str) -> List<Text> {
  tones = Tone.all.filter(tone => tab.count(css("{part} .average .tone-{tone.name}")) > 0)
  tab.texts(css("{part} .average")).map(text => "{text}, {tones.map(it => it.name).join(" ")}")
}

test "the scoreboard's average follows each flip, and an extra pickup isn't a delay" {
  tab = open_on(average_town())
  for (letter, after) in [
    ("A", "2 min 32 s, good"), ("C", "2 min 57 s, bad"), ("D", "2 min 42 s, plain"),
  ] {
    expect averages(tab, "#waiting") == ["Average wait 2 min 42 s → 2 min 42 s, plain"]
    tab.click("Accept chain {letter}")
    expect averages(tab, "#waiting") == ["Average wait 2 min 42 s → {after}"]
    tab.click("Accept chain {letter}")
  }
}

test "the scoreboard's average follows the buttons, Undo, a reload and a limit's Best blend" {
  tab = open_on(average_town())
  for (button, after) in [
    ("Easy wins", "2 min 47 s, bad"),
    ("All new", "2 min 12 s, good"),
    ("Best blend", "1 min 57 s, good"),
    ("Undo", "2 min 12 s, good"),
  ] {
    tab.click(button)
    expect averages(tab, "#waiting") == ["Average wait 2 min 42 s → {after}"]
  }

  tab.reload()
  expect averages(tab, "#waiting") == ["Average wait 2 min 42 s → 2 min 12 s, good"]
  set_limit(tab, "Longest wait", "150")
  tab.click("Best blend")
  expect accepted_letters(tab) == "BDE"
  expect averages(tab, "#waiting") == ["Average wait 2 min 42 s → 2 min 7 s, good"]
}

test "two averages that read the same are plain, though the total has changed" {
  city = City {
    riders: [rider("Ana", 0, 0, 0), rider("Ben", 0, 0, 0), rider("Cy", 0, 0, 0)],
    drivers: List.filled_by(4, n => driver("C{n}", 0, 0, if n == 3 { 59 } else { 60 })),
  }

  tab = open_on(Study(city, plan_of([0, 1, 2]), plan_of([0, 1, 3])))
  tab.click("All new")
  expect figures(tab)[1] == "−1 s"
  expect averages(tab, "#waiting") == ["Average wait 1 min → 1 min, plain"]
}

test "a panel has its chain's average, accepted or not" {
  tab = open_on(average_town())
  tab.click(each("All old", "All new"))
  for (letter, average) in [
    ("A", "3 min 1 s → 2 min 31 s, good"),
    ("B", "6 min 30 s → 1 min 30 s, good"),
    ("C", "1 min → 2 min 30 s, bad"),
    ("E", "30 s → 2 min, bad"),
  ] {
    open_chain(tab, letter)
    expect averages(tab, "#chain-panel") == ["Average wait {average}"]
  }

  tab.click("Chain D, Extra pickup")
  expect averages(tab, "#chain-panel").is_empty()
}

test "a stranding chain's panel has no second figure, though its other rider waits less" {
  tab = open_on(short_town())
  tab.click("Chain C, Strands a rider")
  expect averages(tab, "#chain-panel") == ["Average wait 4 min 5 s → Stranded, bad"]
}

// The averages in the downloaded report, in the same form.
fn reported_averages(tab: BrowserTab) -> List<Text> {
  tab.click("Export")
  downloaded_report(tab).split_text("<p class='average'>").list()[1..].map(line => {
    (start, some(rest)) = line.cut_text("<span class='") else panic("the second figure has a color")
    (tone, some(after)) = rest.cut_text("'>") else panic("its tag ends")
    "{start}{after.cut('<').0}, {tone}"
  })
}

test "the page and its report give the same averages, for the blend and for each chain" {
  set_time_limit(2m)
  (town, button, count) = each(
    (average_town(), "Easy wins", 5),
    (small_town(), "All new", 6),
    (short_town(), "Best blend", 5),
    (unserved_town(), "All old", 0),
    (unserved_town(), "All new", 0),
  )
  tab = open_on(town)
  tab.click(button)
  var shown = averages(tab, ".scoreboard")
  for chain in town.chains() {
    open_chain(tab, words.letter(chain))
    shown += averages(tab, "#chain-panel")
    if not tab.is_checked("Export as an example") { tab.click("Export as an example") }
  }

  expect shown.size == count and reported_averages(tab) == shown
}

test "there's no average if the old plan serves nobody" {
  tab = open_on(unserved_town())
  for button in ["All new", "All old"] {
    tab.click(button)
    expect averages(tab, "body").is_empty()
  }
}
