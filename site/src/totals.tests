import ./helpers { Wish, small_town, study_from }

test "the small town's totals" {
  study = small_town()
  expect Totals.of(study, []) == Totals {
    served: 8,
    stranded: 0,
    picked_up: 0,
    meters: 5200,
    meters_change: 0,
    wait_change: 0,
  }

  expect Totals.of(study, study.chains()) == Totals {
    served: 8,
    stranded: 1,
    picked_up: 1,
    meters: 3200,
    meters_change: -2000,
    wait_change: -165,
  }
}

test "a chain that's named twice counts once" {
  study = small_town()
  expect Totals.of(study, [1, 0, 2, 1, 0, 2]) == Totals.of(study, [0, 1, 2])
}

test "the chains' effects add up to what the blended plan really does" (
  wishes: List<Wish>,
  seed: u16,
  picks: u8,
) {
  study = study_from(wishes, seed)
  accepted = study.chains().filter(chain => ((picks >> (chain % 8)) & 1) == 1)
  (start, totals) = (Totals.of(study, []), Totals.of(study, accepted))
  expect totals.meters == start.meters + totals.meters_change
  expect totals.served == start.served + totals.picked_up - totals.stranded

  harmless = accepted.filter(chain => Effect.of(study, chain).stranded == 0)
  blend = study.untangled.blend(harmless)
  var wait_change = 0
  for rider in 0..wishes.size {
    old_trip = study.trip(study.untangled.plans.old_plan, rider) else continue
    trip = study.trip(blend, rider) else panic("no harmless chain strands anyone")
    wait_change += trip.wait - old_trip.wait
  }

  expect totals.wait_change == wait_change
}
