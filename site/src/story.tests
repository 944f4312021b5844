import ./city { City }
import ./helpers { Wish, driver, plan_of, rider, small_town, study_from }
import ./invent

fn told(study: Study, chain: Size) -> List<Text> {
  study.swaps(chain).map(swap => step(study, swap)) + [ending(study, chain) else ""]
}

test "each step begins with the driver that the one before displaced" {
  town = small_town()
  expect told(town, 0) == [
    "C2 takes Ana from C1.",
    "C1 takes Ben from C2.",
    "C2 is where this began, so the loop closes.",
  ]
  expect told(town, 1)
    == ["Dee loses C4, and gets no other.", "C4 takes Eli from C5.", "C5 is left idle."]
  expect told(town, 2) == ["C7 takes Fay from C6.", "C6 picks up Gus, who had no car.", ""]
}

test "a summary says what the chain comes to" {
  town = small_town()
  expect summary(town, 0) == "Waiting is down 4 min, and empty driving is down 1.6 km."
  expect summary(town, 1)
    == "Dee is left with no car. That wait has no end, so the chain is not a saving, "
      + "however the other figures look."
  expect summary(town, 2)
    == "Gus gets a car, and has none in the old plan. The others’ total waiting is up 1 min."
  expect summary(town, 3) == "Waiting is down 1 min 30 s, and empty driving is up 0.4 km."
  expect summary(town, 4) == "Waiting is up 1 min 45 s, and empty driving is up 0.6 km."
}

test "a summary names the rider who pays for a saving" {
  city = City {
    riders: [rider("Ana", 3, 0, 0), rider("Ben", 0, 0, 0)],
    drivers: [driver("C1", 2, 0, 0), driver("C2", 6, 0, 0)],
  }

  expect summary(Study(city, plan_of([0, 1]), plan_of([1, 0])), 0)
    == "Waiting is down 1 min, and empty driving is down 0.4 km.\nBut Ana waits 1 min longer."
}

test "a summary owns up to those who wait longer, though the chain picks someone up" {
  rush = invent.invent(:rush, invent.Setting.rush.seed)
  expect rush.swaps(5).filter_map(swap => swap.wait_change()) == [60, -60, -20, 80, 60, -150]
  expect summary(rush, 5)
    == "Vik gets a car, and has none in the old plan. The others’ total waiting is down 30 s.\n"
      + "But Ula waits 1 min 20 s longer, and 2 others are delayed too."
}

test "a total that shows no delay is followed by who waits longer" (wishes: List<Wish>, seed: u16) {
  study = study_from(wishes, seed)
  for chain in study.chains() {
    swaps = study.swaps(chain)
    if swaps.any(swap => swap.strands()) { continue }
    changes = swaps.filter_map(swap => swap.wait_change())
    delayed = changes.count(change => change > 0)
    lines = summary(study, chain).lines()
    expect lines.size == if changes.sum() <= 0 and delayed > 0 { 2 } else { 1 }

    admission = lines.get(1) else continue
    longest = changes.max() else panic("someone is delayed")
    rest = match delayed {
      1 => ".".text()
      2 => ", and 1 other is delayed too."
      else => ", and {delayed - 1} others are delayed too."
    }

    tied = swaps.filter(swap => swap.wait_change() == longest)
    expect admission == "But R{tied[0].rider} waits {duration(longest)} longer{rest}"
  }
}
