// The best blend that strands nobody and keeps the analyst's limits.
import ./breaches
import ./city { meters_per_block }
import ./effect { Effect }
import ./knapsack { Item }
import ./limits { Limits }
import ./study { Study }

pub fn best_blend(study: Study, limits: Limits) -> List<Size> {
  items = study.chains().map(chain => item_for(study, chain, limits))
  knapsack.best_mix(items, (limits.driving else 0) / meters_per_block)
}

// A chain weighs its blocks of extra driving, or nothing if there's no limit on that.
fn item_for(study: Study, chain: Size, limits: Limits) -> Item {
  effect = Effect.of(study, chain)
  Item {
    is_allowed: effect.stranded == 0 and not breaches.is_over(study, chain, limits),
    weight: if limits.driving is none { 0 } else { effect.meters_change / meters_per_block },
    cost: (-Int(effect.picked_up), effect.counted_wait, effect.meters_change, 1),
  }
}
