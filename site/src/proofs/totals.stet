// The lemmas behind the claims in totals.stet.
part of totals

// Whether the plan is the new one along these chains, and the old one everywhere else.
spec fn follows(study: Study, chains: [Size], blend: Plan) -> Bool {
  plans = study.untangled.plans
  every rider in 0..study.city.riders.size {
    source = if is_in_any(study, chains, rider) { plans.new_plan } else { plans.old_plan }
    driver_in(blend, rider) == driver_in(source, rider)
  }
}

proof fn riders_add_up(study: Study, chains: [Size], blend: Plan) {
  spec riders = range_list(0, study.city.riders.size)

  require is_ascending(chains) and follows(study, chains, blend)

  claim chains.sum(chain => chain_losses(study, chain))
    == riders.count(rider => loses_car(study, blend, rider))
  claim chains.sum(chain => chain_gains(study, chain))
    == riders.count(rider => gains_car(study, blend, rider))

  sum_by_chains(
    study,
    chains,
    rider => Int(loses_car(study, study.untangled.plans.new_plan, rider)),
  )
  sum_by_chains(
    study,
    chains,
    rider => Int(gains_car(study, study.untangled.plans.new_plan, rider)),
  )
}

proof fn meters_add_up(study: Study, chains: [Size], blend: Plan) {
  spec riders = range_list(0, study.city.riders.size)

  require is_ascending(chains) and follows(study, chains, blend)

  claim chains.sum(chain => chain_meters(study, chain))
    == riders.sum(rider => extra_meters(study, blend, rider))

  sum_by_chains(study, chains, rider => extra_meters(study, study.untangled.plans.new_plan, rider))
}

proof fn waits_add_up(study: Study, chains: [Size], blend: Plan) {
  spec riders = range_list(0, study.city.riders.size)

  require is_ascending(chains) and follows(study, chains, blend)

  claim chains.sum(chain => chain_counted_wait(study, chain))
    == riders.sum(rider => counted_wait(study, blend, rider))

  new_plan = study.untangled.plans.new_plan
  prove every chain in chains {
    chain_counted_wait(study, chain)
      == riders_of(study, chain).sum(rider => counted_wait(study, new_plan, rider))
  } by {
    prove every rider in riders_of(study, chain) {
      is_in_uncounted_chain(study, rider) == is_uncounted(study, chain)
    }
  }

  sum_same(
    chains,
    chain => chain_counted_wait(study, chain),
    chain => riders_of(study, chain).sum(rider => counted_wait(study, new_plan, rider)),
  )
  sum_by_chains(study, chains, rider => counted_wait(study, new_plan, rider))
  sum_same(
    riders,
    rider => counted_wait(study, blend, rider),
    rider => if is_in_any(study, chains, rider) { counted_wait(study, new_plan, rider) } else { 0 },
  )
}

proof fn counted_waits_grow(study: Study, fewer: [Size], more: [Size]) {
  spec count = study.untangled.chains.size

  require is_ascending(fewer) and is_ascending(more)
  require every chain in fewer { more.has(chain) }
  require every chain in more {
    chain < count and (fewer.has(chain) or strands_a_rider(study, chain))
  }

  claim fewer.sum(chain => chain_counted_wait(study, chain))
    <= more.sum(chain => chain_counted_wait(study, chain))

  sum_of_members(fewer, count, chain => chain_counted_wait(study, chain))
  sum_of_members(more, count, chain => chain_counted_wait(study, chain))
}

// No rider is in two chains, so a sum over the chains has each of their riders once.
proof fn sum_by_chains(study: Study, chains: [Size], f: fn(Int) -> Int) {
  spec riders = range_list(0, study.city.riders.size)

  require is_ascending(chains)

  claim chains.sum(chain => riders_of(study, chain).sum(rider => f(rider)))
    == riders.sum(rider => if is_in_any(study, chains, rider) { f(rider) } else { 0 })

  if chains.last() is some(last) {
    sum_by_chains(study, chains[..chains.size - 1], f)
    sum_of_members(riders_of(study, last), study.city.riders.size, f)
  }
}

proof fn sum_of_members(members: [Size], count: Size, f: fn(Int) -> Int) {
  require every member in members { member < count }
  require every a in 0..members.size {
    every b in 0..a { members[a] != members[b] }
  }

  claim members.sum(it => f(it))
    == range_list(0, count).sum(it => if members.has(it) { f(it) } else { 0 })

  if members.last() is some(last) {
    rest = members[..members.size - 1]
    sum_of_members(rest, count, f)
    sum_differs_at(
      range_list(0, count),
      last,
      it => if members.has(it) { f(it) } else { 0 },
      it => if rest.has(it) { f(it) } else { 0 },
    )
  }
}
