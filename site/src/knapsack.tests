import random

// The figures are small, so that there are many ties.
test "no mix that fits beats the one that's found" (seed: u32) {
  var rng = random.new(seed)
  items = List.filled_by(rng.below(9), _ => Item {
    is_allowed: rng.chance(0.9),
    weight: rng.between(-4, 6),
    cost: (rng.between(-1, 0), rng.between(-2, 1), rng.between(0, 1), 1),
  })

  capacity = Size(rng.below(8))

  var mixes: List<List<Size>> = [[]]
  for at, item in items {
    if item.is_allowed { mixes += mixes.map(mix => mix + [at]) }
  }

  mixes.retain(mix => mix.sum(at => items[at].weight) <= capacity)
  expect best_mix(items, capacity) == mixes.min_by(mix => {
    costs = mix.map(at => items[at].cost)
    (costs.sum(it => it.0), costs.sum(it => it.1), costs.sum(it => it.2), mix.size, copy mix)
  })
}

test "the first and the last beat the middle two" {
  items = [1, 2, 3, 4].map(n => Item { is_allowed: true, weight: n, cost: (0, -n, n, 1) })
  expect best_mix(items, 5) == [0, 3]
}
