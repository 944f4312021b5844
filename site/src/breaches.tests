import format { Flat }
import test_tabs { BrowserTab, css }
import ./city { Seconds }
import ./helpers { Wish, paying_town, study_from }
import ./limits { Meters }
import ./page_helpers { accepted_letters, downloaded_report, open_on, set_limit, warnings }
import ./report { report }
import ./work { Work }

fn all_new(limits: Limits) -> Text? {
  limits_warning(paying_town(), paying_town().chains(), limits)
}

test "equal to a limit is within it, and a rider who is newly served or sooner is never over" {
  expect all_new(Limits {}) is none
  expect all_new(Limits { delay: 120 }) == "Over your limits: F"
  expect all_new(Limits { delay: 119 }) == "Over your limits: A, F"
  expect all_new(Limits { delay: 0 }) == "Over your limits: A, F, H"
  expect all_new(Limits { wait: 7200 }) == "Over your limits: F"
  expect all_new(Limits { wait: 180 }) == "Over your limits: F, H"
  expect all_new(Limits { wait: each(179, 60, 0) }) == "Over your limits: A, F, H"
  expect all_new(Limits { driving: 0 }) is none
}

test "the driving is capped for the whole blend" {
  easy_wins: List<Size> = [0, 4]
  warning = limits_warning(paying_town(), easy_wins, _)
  expect warning(Limits { driving: 1000 }) is none
  expect warning(Limits { driving: 0 }) == "Over your limits: empty driving by 1.0 km"
  expect warning(Limits { delay: 0, driving: 500 })
    == "Over your limits: A; empty driving by 0.5 km"
}

test "any report warns of just what its blend breaks" (
  wishes: List<Wish>,
  seed: u16,
  picks: u8,
  delay: u8?,
  longest: u8?,
  tenths: u8?,
) {
  study = study_from(wishes, seed)
  accepted = study.chains().filter(chain => ((picks >> (chain % 8)) & 1) == 1)
  limits = Limits {
    delay: delay.map(it => Seconds(it)),
    wait: longest.map(it => Seconds(2 * Int(it))),
    driving: tenths.map(it => Meters(100 * (Int(it) % 20))),
  }

  blend = study.untangled.blend(accepted)
  var over = Set<Size>(), meters = 0
  for rider in study.riders() {
    (was, now) = (study.trip(study.untangled.plans.old_plan, rider), study.trip(blend, rider))
    meters += (now?.meters else 0) - (was?.meters else 0)
    before = was?.wait else continue
    after = now?.wait else 1_000_000
    if (limits.delay is some(most) and after - before > most)
        or (limits.wait is some(most) and after > max(most, before)) {
      over.add(study.untangled.chain_of(rider) else panic("only a chain changes a wait"))
    }
  }

  letters = accepted.filter(chain => over.has(chain)).map(words.letter).join(", ")
  excess = meters - (limits.driving else meters)
  driving = if excess > 0 { "empty driving by {(F64(excess) / 1000.0).to_fixed(1)} km" } else { "" }
  expected = [letters, driving].filter(it => it != "").join("; ")

  html = report(Work { ..Work.on("Any", study), accepted, limits: Flat(limits) }, study)
  shown = html.cut_text("<p class='warning'>Over your limits: ").1.map(it => it.cut('<').0.text())
  expect shown == (if expected == "" { none } else { some(expected) })
}

fn marked_letters(tab: BrowserTab) -> Text { tab.texts(css("tr:has(.over) .letter")).join("") }

test "a chain that's over is marked and explained, and the blend warns of it" with test_tabs {
  tab = open_on(paying_town())
  tab.click("Easy wins")
  set_limit(tab, "Longest delay", "120")
  expect marked_letters(tab) == "F" and tab.is_visible("Within your limits")
  set_limit(tab, "Longest delay", "119")
  expect (marked_letters(tab), accepted_letters(tab)) == ("AF", "AE")
  tab.click("Chain A, Clear gain")
  expect tab.texts(css("#chain-panel .over")) == ["Over your longest delay of 119 s: Ana"]

  tab.click("Export")
  expect warnings(tab) == ["Over your limits: A", "Over your limits: A"]
  expect downloaded_report(tab).contains("limits: A</p>")
  tab.click("Close")

  tab.click("Keep old")
  tab.click("Export")
  expect marked_letters(tab) == "AF" and warnings(tab).is_empty()
}

test "a panel names each limit that its chain is over" with test_tabs {
  tab = open_on(paying_town())
  tab.click("All new")
  expect warnings(tab).is_empty() and marked_letters(tab) == "" and tab.is_visible("No limits set")
  set_limit(tab, "Longest wait", "180")
  expect warnings(tab) == ["Over your limits: F, H"]
  set_limit(tab, "Longest delay", "30")
  tab.click("Chain F, Strands a rider")
  expect tab.texts(css("#chain-panel .over"))
    == ["Over your longest delay of 30 s: Gus", "Over your longest wait of 180 s: Gus"]
  tab.click("Chain H, Trade-off")
  expect tab.texts(css("#chain-panel .over")) == ["Over your longest wait of 180 s: Ivy"]
  tab.click("Chain B, Trade-off")
  expect tab.count(css("#chain-panel .over")) == 0
}
