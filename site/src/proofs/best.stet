// Why the best mix of the items is the best blend of their chains.
part of best

spec fn is_item_for(study: Study, limits: Limits, chain: Size, item: Item) -> Bool {
  item.is_allowed == not (strands_a_rider(study, chain) or is_chain_over(study, chain, limits))
    and (chain_losses(study, chain) == 0 or not item.is_allowed)
    and 200 * item.weight == (if limits.driving is none { 0 } else { chain_meters(study, chain) })
    and item.cost.0 == -chain_gains(study, chain)
    and item.cost.1 == chain_counted_wait(study, chain)
    and item.cost.2 == chain_meters(study, chain)
    and item.cost.3 == 1
}

spec fn are_items_for(study: Study, limits: Limits, items: [Item], capacity: Int) -> Bool {
  items.size == study.untangled.chains.size
    and capacity == (limits.driving else 0) / 200
    and every chain, item in items { is_item_for(study, limits, chain, item) }
}

// A mix fits just when it qualifies, and its cost is then its rank, apart from a constant.
spec fn agree(
  study: Study,
  limits: Limits,
  items: [Item],
  capacity: Int,
  mix: [Size],
  plan: Plan,
) -> Bool {
  opaque

  old_plan = study.untangled.plans.old_plan
  served = range_list(0, study.city.riders.size).count(rider => has_car(old_plan, rider))
  cost = knapsack.cost_of(items, mix, 0)
  knapsack.fits(items, mix, capacity) == qualifies(study, mix, plan, limits)
    and (not qualifies(study, mix, plan, limits)
      or rank(study, mix, plan) == (cost.0 - served, cost.1, cost.2, cost.3))
}

proof fn items_tell(study: Study, limits: Limits, items: [Item], capacity: Int, mix: [Size]) {
  require are_items_for(study, limits, items, capacity)
  claim if study.untangled.blend(mix) returns plan {
    agree(study, limits, items, capacity, mix, plan)
  }

  if study.untangled.blend(mix) returns plan {
    only_a_stranding_chain_strands(study, mix)
    only_a_chain_is_over(study, mix, limits)
    chains_add_up(study, mix, plan)
    items_add_up(study, limits, items, capacity, mix)
  }
}

proof fn items_add_up(study: Study, limits: Limits, items: [Item], capacity: Int, mix: [Size]) {
  spec cost = knapsack.cost_of(items, mix, 0)

  require are_items_for(study, limits, items, capacity)

  claim cost.0 == -over_chains(study, mix, chain => chain_gains(study, chain))
  claim cost.1 == over_chains(study, mix, chain => chain_counted_wait(study, chain))
  claim cost.2 == over_chains(study, mix, chain => chain_meters(study, chain))
  claim cost.3 == range_list(0, study.untangled.chains.size).count(chain => mix.has(chain))
  claim 200 * knapsack.total(items, mix, 0, it => it.weight)
    == if limits.driving is none { 0 } else { cost.2 }
  claim if every chain in mix { not strands_a_rider(study, chain) } {
    over_chains(study, mix, chain => chain_losses(study, chain)) == 0
  }
}

proof fn drives_whole_blocks(study: Study, chain: Size) {
  claim chain_meters(study, chain) % 200 == 0

  new_plan = study.untangled.plans.new_plan
  prove chain_meters(study, chain)
    == 200 * riders_of(study, chain).sum(rider => extra_meters(study, new_plan, rider) / 200)
}
