import ./helpers { Wish, small_town, study_from }

test "the small town's totals" {
  study = small_town()
  expect Totals.of(study, []) == Totals {
    served: 8,
    stranded: 0,
    picked_up: 0,
    meters: 5200,
    meters_change: 0,
    wait_change: 0,
  }

  expect Totals.of(study, study.chains()) == Totals {
    served: 8,
    stranded: 1,
    picked_up: 1,
    meters: 3200,
    meters_change: -2000,
    wait_change: -165,
  }
}

test "a chain that's named twice counts once" {
  study = small_town()
  expect Totals.of(study, [1, 0, 2, 1, 0, 2]) == Totals.of(study, [0, 1, 2])
}

test "the chains' effects add up to what the blended plan really does" (
  wishes: List<Wish>,
  seed: u16,
  picks: u8,
) {
  study = study_from(wishes, seed)
  accepted = study.chains().filter(chain => ((picks >> (chain % 8)) & 1) == 1)
  (start, totals) = (Totals.of(study, []), Totals.of(study, accepted))
  expect totals.meters == start.meters + totals.meters_change
  expect totals.served == start.served + totals.picked_up - totals.stranded

  blend = study.untangled.blend(accepted)
  var wait_change = 0
  for chain in accepted {
    var change = 0, strands = false
    for rider in study.untangled.chains[chain] {
      old_trip = study.trip(study.untangled.plans.old_plan, rider) else continue
      match study.trip(blend, rider) {
        some(trip) => change += trip.wait - old_trip.wait
        none => strands = true
      }
    }

    if change > 0 or not strands { wait_change += change }
    if strands {
      expect totals.wait_change >= Totals.of(study, accepted.filter(it => it != chain)).wait_change
    }
  }

  expect totals.wait_change == wait_change
}
