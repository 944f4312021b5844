// The best blend that strands nobody and keeps the analyst's limits.
import ./breaches { only_a_chain_is_over }
import ./city { meters_per_block }
import ./effect { Effect }
import ./knapsack { Item, is_earlier }
import ./limits { Limits }
import ./measures {
  chain_counted_wait, chain_gains, chain_losses, chain_meters, counted_wait, extra_meters, has_car,
  is_chain_over, keeps_limits, loses_car, riders_of, strands_a_rider,
}
import ./plan { Plan }
import ./promises { only_a_stranding_chain_strands }
import ./study { Study, is_ascending }
import ./totals { chains_add_up, over_chains }

part proofs/best

// Whether these are chains of the study, whose blend strands nobody and keeps every limit.
spec fn qualifies(study: Study, mix: [Size], plan: Plan, limits: Limits) -> Bool {
  (every chain in mix { chain < study.untangled.chains.size })
    and (every rider in 0..study.city.riders.size { not loses_car(study, plan, rider) })
    and keeps_limits(study, plan, limits)
}

// The lower is the better: the most riders, the least waiting, the least driving, the fewest
// chains.
spec fn rank(study: Study, mix: [Size], plan: Plan) -> (Int, Int, Int, Int) {
  riders = range_list(0, study.city.riders.size)
  (
    -riders.count(rider => has_car(plan, rider)),
    riders.sum(rider => counted_wait(study, plan, rider)),
    riders.sum(rider => extra_meters(study, plan, rider)),
    range_list(0, study.untangled.chains.size).count(chain => mix.has(chain)),
  )
}

spec fn beats(study: Study, a: [Size], plan_a: Plan, b: [Size], plan_b: Plan) -> Bool {
  rank(study, a, plan_a) < rank(study, b, plan_b)
    or (rank(study, a, plan_a) == rank(study, b, plan_b) and is_earlier(a, b))
}

pub fn best_blend(study: Study, limits: Limits) -> List<Size> {
  claim is_ascending(result)
  claim if study.untangled.blend(result) returns plan { qualifies(study, result, plan, limits) }
  claim every rival: List<Size> {
    if study.untangled.blend(result) returns plan and study.untangled.blend(rival) returns other {
      not (qualifies(study, rival, other, limits) and beats(study, rival, other, result, plan))
    }
  }

  items = study.chains().map(chain => item_for(study, chain, limits))
  capacity = Size((limits.driving else 0) / meters_per_block)
  best = knapsack.best_mix(items, capacity)
  prove every mix: List<Size> {
    if study.untangled.blend(mix) returns plan { agree(study, limits, items, capacity, mix, plan) }
  } by {
    items_tell(study, limits, items, capacity, mix)
  }

  best
}

// A chain weighs its blocks of extra driving, or nothing if there's no limit on that.
fn item_for(study: Study, chain: Size, limits: Limits) -> Item {
  claim is_item_for(study, limits, chain, result)

  effect = Effect.of(study, chain)
  proof drives_whole_blocks(study, chain)
  Item {
    is_allowed: effect.stranded == 0 and not breaches.is_over(study, chain, limits),
    weight: if limits.driving is none { 0 } else { effect.meters_change / meters_per_block },
    cost: (-Int(effect.picked_up), effect.counted_wait, effect.meters_change, 1),
  }
}
