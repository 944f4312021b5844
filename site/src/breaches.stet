// Which riders, chains and blends are over the analyst's limits, and the words for that.
import ./limits { Limit, Limits }
import ./measures {
  breaks_delay, breaks_wait, extra_meters, is_chain_over, is_rider_over, keeps_limits, riders_of,
}
import ./study { Study, Swap }
import ./totals { Totals }
import ./words

// Whether the rider breaks that limit. The one on driving is never a single rider's to break.
fn breaks(swap: Swap, limits: Limits, limit: Limit) -> Bool {
  delay = swap.wait_change() else 0
  match limit {
    :delay => limits.delay is some(most) and (swap.strands() or delay > most)
    :wait => limits.wait is some(most)
      and (swap.strands() or (delay > 0 and swap.new_trip is some(trip) and trip.wait > most))
    :driving => false
  }
}

fn riders_over(study: Study, chain: Size, limits: Limits, limit: Limit) -> List<Size> {
  spec plan = study.untangled.plans.new_plan
  claim every rider: Size {
    result.has(rider)
      == (riders_of(study, chain).has(rider) and match limit {
        :delay => breaks_delay(study, plan, rider, limits)
        :wait => breaks_wait(study, plan, rider, limits)
        :driving => false
      })
  }

  study.untangled.chains[chain].filter(rider => breaks(study.swap(rider), limits, limit))
}

pub fn is_over(study: Study, chain: Size, limits: Limits) -> Bool {
  claim result == is_chain_over(study, chain, limits)

  study.swaps(chain).any(swap => breaks(swap, limits, :delay) or breaks(swap, limits, :wait))
}

// A sentence for each limit that the chain is over, which names its riders in the city's order.
pub fn reasons(study: Study, chain: Size, limits: Limits) -> List<Text> {
  Limit.all.filter_map(limit => {
    riders = riders_over(study, chain, limits, limit).sorted()
    if riders.is_empty() { return none }
    names = riders.map(rider => study.rider_name(rider).text()).join(", ")
    "Over your {limit.label.lower_ascii()} of {limits.entry(limit)} {limit.unit}: {names}"
  })
}

// The scoreboard, Export and the report all show this.
pub fn limits_warning(study: Study, accepted: [Size], limits: Limits) -> Text? {
  claim if study.untangled.blend(accepted) returns plan {
    (result is none) == keeps_limits(study, plan, limits)
  }

  proof only_a_chain_is_over(study, accepted, limits)
  var parts = List<Text>()
  over = chains_over(study, accepted, limits)
  if not over.is_empty() {
    parts.push(over.map(chain => words.letter(chain)).join(", "))
  }

  if excess_driving(study, accepted, limits) is some(meters) {
    parts.push("empty driving by {words.distance(meters)}")
  }

  if parts.is_empty() { none } else { "Over your limits: {parts.join("; ")}" }
}

// So a warning that names the chains misses no rider.
pub proof fn only_a_chain_is_over(study: Study, accepted: [Size], limits: Limits) {
  claim if study.untangled.blend(accepted) returns blend {
    (any rider in 0..study.city.riders.size { is_rider_over(study, blend, rider, limits) })
      == any chain in accepted { is_chain_over(study, chain, limits) }
  }
}

fn chains_over(study: Study, accepted: [Size], limits: Limits) -> List<Size> {
  claim every chain: Size {
    result.has(chain) == (accepted.has(chain) and is_chain_over(study, chain, limits))
  }

  study.chains_among(accepted).filter(chain => is_over(study, chain, limits))
}

fn excess_driving(study: Study, accepted: [Size], limits: Limits) -> Int? {
  spec plan = study.untangled.blend(accepted)
  spec meters = range_list(0, study.city.riders.size).sum(rider => extra_meters(study, plan, rider))
  claim if limits.driving is some(most) and meters > most {
    result is some(excess) and excess == meters - most
  } else {
    result is none
  }

  most = try limits.driving
  excess = Totals.of(study, accepted).meters_change - most
  if excess > 0 { excess } else { none }
}
