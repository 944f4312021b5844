// What the figures mean, rider by rider, for claims to use. None of this is built, and it reads the
// city and the plans for itself, so that a slip in the code can't change it too.
import ./limits { Limits }
import ./plan { Plan }
import ./study { Study }

pub spec fn riders_of(study: Study, chain: Size) -> [Size] {
  if chain < study.untangled.chains.size { study.untangled.chains[chain] } else { [] }
}

pub spec fn driver_in(plan: Plan, rider: Int) -> Size? {
  if 0 <= rider < plan.drivers.size { plan.drivers[rider] } else { none }
}

pub spec fn has_car(plan: Plan, rider: Int) -> Bool { driver_in(plan, rider) is not none }

// Whether the rider has a car in the old plan, and none in this one.
pub spec fn loses_car(study: Study, plan: Plan, rider: Int) -> Bool {
  has_car(study.untangled.plans.old_plan, rider) and not has_car(plan, rider)
}

pub spec fn gains_car(study: Study, plan: Plan, rider: Int) -> Bool {
  not has_car(study.untangled.plans.old_plan, rider) and has_car(plan, rider)
}

// Whether the chain leaves someone with no driver who has one in the old plan.
pub spec fn strands_a_rider(study: Study, chain: Size) -> Bool {
  any rider in riders_of(study, chain) { loses_car(study, study.untangled.plans.new_plan, rider) }
}

// The blocks that the plan's driver covers to reach the rider, and the seconds before setting out.
spec fn approach(study: Study, plan: Plan, rider: Int) -> (Int, Int) {
  number = driver_in(plan, rider) else return (0, 0)
  driver = study.city.drivers.get(number) else return (0, 0)
  person = study.city.riders.get(rider) else return (0, 0)
  ((driver.at.x - person.at.x).abs() + (driver.at.y - person.at.y).abs(), driver.free_in)
}

pub spec fn meters_in(study: Study, plan: Plan, rider: Int) -> Int {
  200 * approach(study, plan, rider).0
}

pub spec fn extra_meters(study: Study, plan: Plan, rider: Int) -> Int {
  meters_in(study, plan, rider) - meters_in(study, study.untangled.plans.old_plan, rider)
}

// How much later this plan reaches the rider than the old one does, if both send a car.
pub spec fn extra_wait(study: Study, plan: Plan, rider: Int) -> Int {
  old_plan = study.untangled.plans.old_plan
  if not has_car(old_plan, rider) or not has_car(plan, rider) { return 0 }
  (blocks, seconds) = approach(study, plan, rider)
  (old_blocks, old_seconds) = approach(study, old_plan, rider)
  seconds - old_seconds + 30 * (blocks - old_blocks)
}

pub spec fn chain_wait(study: Study, chain: Size) -> Int {
  riders_of(study, chain).sum(rider => extra_wait(study, study.untangled.plans.new_plan, rider))
}

pub spec fn chain_meters(study: Study, chain: Size) -> Int {
  riders_of(study, chain).sum(rider => extra_meters(study, study.untangled.plans.new_plan, rider))
}

pub spec fn chain_losses(study: Study, chain: Size) -> Int {
  riders_of(study, chain).count(rider => loses_car(study, study.untangled.plans.new_plan, rider))
}

pub spec fn chain_gains(study: Study, chain: Size) -> Int {
  riders_of(study, chain).count(rider => gains_car(study, study.untangled.plans.new_plan, rider))
}

// How many of the chain's riders have a car in both plans, and wait longer for the new one.
pub spec fn chain_delays(study: Study, chain: Size) -> Int {
  riders_of(study, chain)
    .count(rider => extra_wait(study, study.untangled.plans.new_plan, rider) > 0)
}

pub spec fn is_in(study: Study, chain: Size, rider: Int) -> Bool {
  0 <= rider < study.city.riders.size and riders_of(study, chain).has(rider)
}

pub spec fn is_in_any(study: Study, chains: [Size], rider: Int) -> Bool {
  any chain in chains { is_in(study, chain, rider) }
}

// A chain that strands someone counts in a blend's waiting only if it adds to it.
pub spec fn is_uncounted(study: Study, chain: Size) -> Bool {
  strands_a_rider(study, chain) and chain_wait(study, chain) <= 0
}

pub spec fn chain_counted_wait(study: Study, chain: Size) -> Int {
  if is_uncounted(study, chain) { 0 } else { chain_wait(study, chain) }
}

pub spec fn is_in_uncounted_chain(study: Study, rider: Int) -> Bool {
  any chain in 0..study.untangled.chains.size {
    is_in(study, chain, rider) and is_uncounted(study, chain)
  }
}

// A rider's part in the blend's change in waiting.
pub spec fn counted_wait(study: Study, plan: Plan, rider: Int) -> Int {
  if is_in_uncounted_chain(study, rider) { 0 } else { extra_wait(study, plan, rider) }
}

pub spec fn whole_wait(study: Study, plan: Plan, rider: Int) -> Int {
  (blocks, seconds) = approach(study, plan, rider)
  (study.city.riders.get(rider)?.waited else 0) + seconds + 30 * blocks
}

pub spec fn breaks_delay(study: Study, plan: Plan, rider: Int, limits: Limits) -> Bool {
  most = limits.delay else return false
  loses_car(study, plan, rider) or extra_wait(study, plan, rider) > most
}

pub spec fn breaks_wait(study: Study, plan: Plan, rider: Int, limits: Limits) -> Bool {
  most = limits.wait else return false
  loses_car(study, plan, rider)
    or (whole_wait(study, plan, rider) > most and extra_wait(study, plan, rider) > 0)
}

pub spec fn is_rider_over(study: Study, plan: Plan, rider: Int, limits: Limits) -> Bool {
  breaks_delay(study, plan, rider, limits) or breaks_wait(study, plan, rider, limits)
}

pub spec fn is_chain_over(study: Study, chain: Size, limits: Limits) -> Bool {
  any rider in riders_of(study, chain) {
    is_rider_over(study, study.untangled.plans.new_plan, rider, limits)
  }
}

pub spec fn keeps_limits(study: Study, plan: Plan, limits: Limits) -> Bool {
  meters = range_list(0, study.city.riders.size).sum(rider => extra_meters(study, plan, rider))
  (every rider in 0..study.city.riders.size { not is_rider_over(study, plan, rider, limits) })
    and (limits.driving is none or (limits.driving is some(most) and meters <= most))
}

pub spec fn name_of(study: Study, rider: Int) -> Text {
  if 0 <= rider < study.city.riders.size { study.city.riders[rider].name } else { "" }
}

pub spec fn stranded_names(study: Study, plan: Plan) -> [Text] {
  riders = range_list(0, study.city.riders.size)
  riders.filter(rider => loses_car(study, plan, rider)).map(rider => name_of(study, rider))
}
