import random
import test_tabs { css }
import ./city { City, Seconds }
import ./helpers { costly_city, driver, hardest_city, paying_town, plan_of, rider }
import ./limits { Meters }
import ./page_helpers {
  accepted_letters, figures, note_field, open_on, set_limit, warnings, worst_delay,
}
import ./totals { Totals }
import ./words

fn best_letters(limits: Limits) -> Text {
  best_blend(paying_town(), limits).map(words.letter).join("")
}

test "the best blends of the paying town" {
  expect best_letters(Limits {}) == "ABCDE"
  expect best_letters(Limits { delay: 120 }) == "ABCDE"
  expect best_letters(Limits { delay: 119 }) == "BCDE"
  expect best_letters(Limits { wait: 179 }) == "BCDE"
  expect best_letters(Limits { driving: 600 }) == "AEH"
  expect best_letters(Limits { driving: 0 }) == "ACDH"
  expect best_letters(Limits { delay: 0, driving: 800 }) == "CD"
  expect best_letters(Limits { delay: 0, driving: 500 }) == "C"
  expect best_letters(Limits { delay: 0, driving: 100 }) == ""
}

// Up to eight riders in a few blocks, so that chains are many and often tie.
fn cramped_town(edit rng: random.Rng) -> Study {
  size = rng.between(1, 8)
  city = City {
    riders: List.filled_by(size, n => rider("R{n}", rng.below(3), 0, 30 * rng.below(3))),
    drivers: List.filled_by(24, n => driver("D{n}", rng.below(4), rng.below(2), 60 * rng.below(3))),
  }

  plans = List.filled_by(2, _ => {
    plan_of(List.filled_by(size, _ => if rng.chance(0.9) {
      some(Size(rng.below(24)))
    } else {
      none
    }))
  })

  Study(city, plans[0], plans[1])
}

test "it's the blend that trying every mix finds" (seed: u32) {
  var rng = random.new(seed)
  study = cramped_town(edit rng)
  limits = Limits {
    delay: if rng.chance(0.3) { some(Seconds(30 * rng.below(4))) } else { none },
    wait: if rng.chance(0.3) { some(Seconds(30 * rng.below(8))) } else { none },
    driving: if rng.chance(0.8) { some(Meters(100 * rng.below(8))) } else { none },
  }

  var mixes: List<List<Size>> = [[]]
  for chain in study.chains() { mixes += mixes.map(mix => mix + [chain]) }
  mixes.retain(mix => {
    Totals.of(study, mix).stranded == 0 and breaches.limits_warning(study, mix, limits) is none
  })

  expect best_blend(study, limits) == mixes.min_by(mix => {
    totals = Totals.of(study, mix)
    (-totals.served, totals.wait_change, totals.meters, mix.size, copy mix)
  })
}

test "Best blend is one step of Undo, and keeps the notes and examples" with test_tabs {
  tab = open_on(paying_town())
  tab.click("All new")
  tab.click("Chain G, No net change")
  tab.click("Export as an example")
  tab.type(note_field, "No different")
  tab.click("Best blend")
  expect (accepted_letters(tab), figures(tab)) == ("ABCDE", ["9 of 9", "−12 min", "+2.4 km"])
  expect tab.texts(css(".chains [aria-pressed=true]")) == ["Best blend"]
  expect tab.value(note_field) == "No different"

  set_limit(tab, "Longest delay", "119")
  expect (accepted_letters(tab), warnings(tab)) == ("ABCDE", ["Over your limits: A"])
  tab.click("Best blend")
  expect (accepted_letters(tab), figures(tab)) == ("BCDE", ["9 of 9", "−11 min", "+2.8 km"])
  expect worst_delay(tab)[0] == "None" and warnings(tab).is_empty()
  tab.click("Undo")
  expect (accepted_letters(tab), warnings(tab)) == ("ABCDE", ["Over your limits: A"])
}

test "one chain's saving can pay for another, but not if it strands a rider" with test_tabs {
  tab = open_on(paying_town())

  // The click is what ends the entry.
  tab.type("Extra empty driving", "0.6")
  tab.click("Best blend")
  expect (accepted_letters(tab), figures(tab)) == ("AEH", ["9 of 9", "−30 s", "+0.6 km"])
  set_limit(tab, "Extra empty driving", "0")
  tab.click("Best blend")
  expect (accepted_letters(tab), figures(tab)) == ("ACDH", ["8 of 9", "−6 min 30 s", "0.0 km"])
  tab.click("Easy wins")
  expect warnings(tab) == ["Over your limits: empty driving by 1.0 km"]
}

test "the page says when nothing beats All old" with test_tabs {
  tab = open_on(paying_town())
  set_limit(tab, "Longest delay", "0")
  set_limit(tab, "Extra empty driving", "0.8")
  tab.click("Best blend")
  expect (accepted_letters(tab), figures(tab)[1]) == ("CD", "−6 min")
  set_limit(tab, "Extra empty driving", "0.5")
  tab.click("Easy wins")
  expect warnings(tab) == ["Over your limits: A; empty driving by 0.5 km"]
  expect not tab.is_visible("Nothing beats All old.")
  set_limit(tab, "Extra empty driving", "0.1")
  tab.click("Best blend")
  expect accepted_letters(tab) == "" and tab.is_visible("Nothing beats All old.")
}

test "the best of 250 chains that compete for the driving" with test_tabs {
  set_time_limit(2m)
  tab = open_on(costly_city())
  set_limit(tab, "Extra empty driving", "1000")
  tab.click("Best blend")
  expect tab.is_visible("169 of 250 chains accepted")
  expect figures(tab) == ["250 of 250", "−10680 min 54 s", "+999.4 km"]
}

// A test's clock is simulated, so time this one with `stet profile`.
test "the hardest moment has a best blend" with test_tabs {
  set_time_limit(2m)
  tab = open_on(hardest_city(166))
  set_limit(tab, "Extra empty driving", "1000")
  tab.click("Best blend")
  expect figures(tab)[0] == "500 of 500" and warnings(tab).is_empty()
}
