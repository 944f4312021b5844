import ./blended
import ./helpers { Wish, average_town, short_town, study_from }

test "a chain's average leaves out whoever is newly served, and a half goes up" {
  town = average_town()
  expect town.chains().map(chain => Average.of_chain(town, chain)) == [
    Average { before: 181, after: 151 },
    Average { before: 390, after: 90 },
    Average { before: 60, after: 150 },
    none,
    Average { before: 30, after: 120 },
  ]
}

test "a stranded rider is in the first figure, and leaves no second" {
  town = short_town()

  // Ed waits 310 s and Flo 180 s. Without Ed, the new plan's average would be Flo's 30 s.
  expect Average.of_chain(town, 2) == Average { before: 245, after: none }
  expect Average.of_chain(town, 4) == Average { before: 180, after: none }
  expect Average.of_blend(town, [0]) == Average { before: 255, after: 195 }
  expect Average.of_blend(town, [0, 2]) == Average { before: 255, after: none }
}

// What a spreadsheet would make of the exported plan's waits.
fn spreadsheet_average(study: Study, accepted: [Size], riders: [Size]) -> Int? {
  lines = blended.assignments(study, accepted)
  var total = 0.0
  for rider in riders { total += F64((try lines[rider].trip).wait) }
  (total / F64(riders.size) + 0.5).floor().to_int()
}

fn expected(study: Study, accepted: [Size], among: [Size]) -> Average? {
  riders = among.filter(it => study.untangled.plans.old_plan.drivers[it] is not none)
  if riders.is_empty() { return none }
  before = spreadsheet_average(study, [], riders) else panic("the old plan serves them all")
  Average { before, after: spreadsheet_average(study, accepted, riders) }
}

test "the averages are those of the two exported plans" (wishes: List<Wish>, seed: u16, picks: u8) {
  study = study_from(wishes, seed)
  accepted = study.chains().filter(chain => ((picks >> (chain % 8)) & 1) == 1)
  expect Average.of_blend(study, accepted) == expected(study, accepted, study.riders())
  for chain in study.chains() {
    expect Average.of_chain(study, chain) == expected(study, [chain], study.untangled.chains[chain])
  }
}
