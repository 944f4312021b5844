// The figures for a whole blend, measured against the old plan.
import ./effect { Effect }
import ./measures { chain_wait, strands_a_rider }
import ./study { Study }

pub data Totals {
  served: Int,
  stranded: Int,
  picked_up: Int,
  meters: Int,
  meters_change: Int,
  wait_change: Int,
}

// `accepted` names each accepted chain once.
pub fn Totals.of(study: Study, accepted: [Size]) -> Totals {
  claim result.wait_change == wait_change_without_strandings(study, accepted)
  claim (result.stranded > 0) == any chain in accepted { strands_a_rider(study, chain) }

  blend = study.untangled.blend(accepted)
  trips = List.filled_by(blend.drivers.size, rider => study.trip(blend, rider)).filter_map(it => it)
  effects = accepted.map(chain => Effect.of(study, chain))
  Totals {
    served: trips.size,
    stranded: stranded(study, accepted),
    picked_up: effects.sum(effect => effect.picked_up),
    meters: trips.sum(trip => trip.meters),
    meters_change: effects.sum(effect => effect.meters_change),
    wait_change: wait_change(study, accepted),
  }
}

fn stranded(study: Study, accepted: [Size]) -> Int {
  claim (result > 0) == any chain in accepted { strands_a_rider(study, chain) }

  var count = 0
  for chain in accepted { count += Effect.of(study, chain).stranded }
  count
}

// A chain that strands a rider adds nothing here, however much sooner its other riders are reached.
fn wait_change(study: Study, accepted: [Size]) -> Int {
  claim result == wait_change_without_strandings(study, accepted)

  accepted.sum(chain => Effect.of(study, chain).wait_change else 0)
}

spec fn wait_change_without_strandings(study: Study, accepted: [Size]) -> Int {
  harmless = accepted.filter(chain => not strands_a_rider(study, chain))
  harmless.sum(chain => chain_wait(study, chain))
}
