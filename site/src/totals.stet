// The figures for a whole blend, measured against the old plan.
import ./effect { Effect }
import ./measures {
  chain_counted_wait, chain_gains, chain_losses, chain_meters, extra_meters, counted_wait,
  driver_in, gains_car, has_car, is_in_any, is_in_uncounted_chain, is_uncounted, loses_car,
  meters_in, riders_of, strands_a_rider,
}
import ./plan { Plan }
import ./study { Study, is_ascending }

part proofs/totals

pub type Totals {
  pub readonly served: Int,
  pub readonly stranded: Int,
  pub readonly picked_up: Int,
  pub readonly meters: Int,
  pub readonly meters_change: Int,
  pub readonly wait_change: Int,
}

// The changes are added up chain by chain, and come to what the blended plan does rider by rider.
pub fn Totals.of(study: Study, accepted: [Size]) -> Totals {
  spec riders = range_list(0, study.city.riders.size)
  spec plan = study.untangled.blend(accepted)
  claim result.served == riders.count(rider => has_car(plan, rider))
  claim result.stranded == riders.count(rider => loses_car(study, plan, rider))
  claim result.picked_up == riders.count(rider => gains_car(study, plan, rider))
  claim result.meters == riders.sum(rider => meters_in(study, plan, rider))
  claim result.meters_change == riders.sum(rider => extra_meters(study, plan, rider))
  claim result.wait_change == riders.sum(rider => counted_wait(study, plan, rider))
  claim (result.stranded > 0) == any chain in accepted { strands_a_rider(study, chain) }

  blend = study.untangled.blend(accepted)
  chains = study.chains_among(accepted)
  prove follows(study, chains, blend)
  proof riders_add_up(study, chains, blend)
  proof meters_add_up(study, chains, blend)
  proof waits_add_up(study, chains, blend)
  Totals {
    served: blend.drivers.count(driver => driver is not none),
    stranded: stranded(study, chains),
    picked_up: picked_up(study, chains),
    meters: meters(study, blend),
    meters_change: meters_change(study, chains),
    wait_change: wait_change(study, chains),
  }
}

// Whatever else is accepted, adding chains that strand riders can't make the waiting look better.
pub proof fn stranding_never_lowers_waiting(study: Study, accepted: [Size], more: [Size]) {
  require every chain in accepted { more.has(chain) }
  require every chain in more { accepted.has(chain) or strands_a_rider(study, chain) }

  claim if Totals.of(study, accepted) returns before and Totals.of(study, more) returns after {
    before.wait_change <= after.wait_change
  }

  counted_waits_grow(study, study.chains_among(accepted), study.chains_among(more))
}

// A figure of each accepted chain, added up.
pub spec fn over_chains(study: Study, accepted: [Size], figure: fn(Size) -> Int) -> Int {
  range_list(0, study.untangled.chains.size)
    .sum(chain => if accepted.has(chain) { figure(chain) } else { 0 })
}

// So blends can be compared by their chains' figures alone.
pub proof fn chains_add_up(study: Study, accepted: [Size], blend: Plan) {
  spec riders = range_list(0, study.city.riders.size)

  require study.untangled.blend(accepted) returns _ and study.untangled.blend(accepted) == blend

  claim riders.count(rider => has_car(blend, rider))
    == riders.count(rider => has_car(study.untangled.plans.old_plan, rider))
      + over_chains(study, accepted, chain => chain_gains(study, chain))
      - over_chains(study, accepted, chain => chain_losses(study, chain))
  claim riders.sum(rider => counted_wait(study, blend, rider))
    == over_chains(study, accepted, chain => chain_counted_wait(study, chain))
  claim riders.sum(rider => extra_meters(study, blend, rider))
    == over_chains(study, accepted, chain => chain_meters(study, chain))

  chains = study.chains_among(accepted)
  count = study.untangled.chains.size
  prove follows(study, chains, blend)
  prove riders.count(rider => has_car(blend, rider))
    == riders.count(rider => has_car(study.untangled.plans.old_plan, rider))
      + riders.count(rider => gains_car(study, blend, rider))
      - riders.count(rider => loses_car(study, blend, rider))
  riders_add_up(study, chains, blend)
  meters_add_up(study, chains, blend)
  waits_add_up(study, chains, blend)
  sum_of_members(chains, count, chain => chain_gains(study, chain))
  sum_of_members(chains, count, chain => chain_losses(study, chain))
  sum_of_members(chains, count, chain => chain_counted_wait(study, chain))
  sum_of_members(chains, count, chain => chain_meters(study, chain))
  prove chains.sum(chain => chain_gains(study, chain))
    == over_chains(study, accepted, chain => chain_gains(study, chain))
  prove chains.sum(chain => chain_losses(study, chain))
    == over_chains(study, accepted, chain => chain_losses(study, chain))
}

fn meters(study: Study, plan: Plan) -> Int {
  claim result == range_list(0, study.city.riders.size).sum(rider => meters_in(study, plan, rider))

  var total = 0
  for rider in 0..study.city.riders.size { total += study.trip(plan, rider)?.meters else 0 }
  total
}

fn stranded(study: Study, chains: [Size]) -> Int {
  claim result == chains.sum(chain => chain_losses(study, chain))
  claim (result > 0) == any chain in chains { strands_a_rider(study, chain) }

  var count = 0
  for chain in chains { count += Effect.of(study, chain).stranded }
  count
}

fn picked_up(study: Study, chains: [Size]) -> Int {
  claim result == chains.sum(chain => chain_gains(study, chain))

  chains.sum(chain => Effect.of(study, chain).picked_up)
}

fn meters_change(study: Study, chains: [Size]) -> Int {
  claim result == chains.sum(chain => chain_meters(study, chain))

  chains.sum(chain => Effect.of(study, chain).meters_change)
}

fn wait_change(study: Study, chains: [Size]) -> Int {
  claim result == chains.sum(chain => chain_counted_wait(study, chain))

  chains.sum(chain => Effect.of(study, chain).counted_wait)
}
