// Follows the differences between two plans into chains, and blends the plans a chain at a time.
import ./plan { Plan }

part proofs/chains

// Two plans for the same riders.
pub data Plans { old_plan: Plan, new_plan: Plan }
  where old_plan.drivers.size == new_plan.drivers.size

pub fn Plans.rider_count(self) -> Size { @old_plan.drivers.size }

pub fn Plans.old_driver(self, rider: Size) -> Size? {
  require rider < @rider_count()
  claim never panics

  @old_plan.drivers[rider]
}

pub fn Plans.new_driver(self, rider: Size) -> Size? {
  require rider < @rider_count()
  claim never panics

  @new_plan.drivers[rider]
}

pub fn Plans.differ_on(self, rider: Size) -> Bool {
  require rider < @rider_count()
  claim never panics

  @old_driver(rider) != @new_driver(rider)
}

// Whether the driver that `giver` has in the old plan goes to `taker` in the new one.
pub spec fn hands_over(plans: Plans, giver: Size, taker: Size) -> Bool {
  plans.old_driver(giver) is not none and plans.old_driver(giver) == plans.new_driver(taker)
}

// Different riders whose drivers change, each of whom hands their old driver to the next.
pub spec fn is_linked(plans: Plans, riders: [Size]) -> Bool {
  riders.size > 0
    and (every rider in riders { rider < plans.rider_count() and plans.differ_on(rider) })
    and (every a in 0..riders.size {
      every b in 0..a { riders[a] != riders[b] }
    })
    and (every at in 1..riders.size { hands_over(plans, riders[at - 1], riders[at]) })
}

// No driver is handed into this group of riders, or out of it.
pub spec fn is_closed(plans: Plans, riders: [Size]) -> Bool {
  every giver in 0..plans.rider_count() {
    every taker in 0..plans.rider_count() {
      if hands_over(plans, giver, taker) { riders.has(giver) == riders.has(taker) }
    }
  }
}

pub spec fn are_apart(chains: [List<Size>]) -> Bool {
  every a in 0..chains.size {
    every b in 0..a {
      every rider in chains[a] { not chains[b].has(rider) }
    }
  }
}

// Each chain lists its riders in the order in which they displace each other's drivers.
pub type Untangled { pub readonly plans: Plans, pub readonly chains: List<List<Size>> }
  // A chain is all of a piece, and needs nothing from outside it.
  claim every chain in @chains { is_linked(@plans, chain) and is_closed(@plans, chain) }
  // Every difference is in a chain.
  claim every rider in 0..@plans.rider_count() {
    if @plans.differ_on(rider) {
      any chain in @chains { chain.has(rider) }
    }
  }
  // No rider is in two.
  claim are_apart(@chains)

pub fn untangle(take plans: Plans) -> Untangled {
  claim result.plans == old plans
  claim terminates
  claim never panics

  var chains = List<List<Size>>()
  for rider in 0..plans.rider_count() {
    // The chains so far are whole, so a new one can't run into them.
    invariant every chain in chains { is_linked(plans, chain) and is_closed(plans, chain) }

    // That's why they share nobody.
    invariant are_apart(chains)

    if not plans.differ_on(rider) or chains.any(chain => chain.has(rider)) { continue }
    found = chain_through(plans, rider)
    prove every chain in chains {
      every member in found { not chain.has(member) }
    } by {
      all_in_or_all_out(plans, found, chain)
    }

    chains.push(found)
  }

  Untangled { plans, chains }
}

// Follows the displaced drivers forward from a rider, and then back to where it all began.
fn chain_through(plans: Plans, rider: Size) -> List<Size> {
  proved require rider < plans.rider_count() and plans.differ_on(rider)
  claim result.has(rider) and is_linked(plans, result) and is_closed(plans, result)

  var chain: List<Size> = [rider]
  while taker_from(plans, chain[chain.size - 1]) is some(next) and not chain.has(next) {
    decreases plans.rider_count() - chain.size

    proof no_longer_than_the_city(plans, chain)
    chain.push(next)
  }

  while giver_to(plans, chain[0]) is some(previous) and not chain.has(previous) {
    // Growing backward leaves the far end as closed as the first loop left it.
    invariant hands_nobody_out(plans, chain)
    decreases plans.rider_count() - chain.size

    proof no_longer_than_the_city(plans, chain)
    chain.insert(0, previous)
  }

  proof closed_at_both_ends(plans, chain)
  chain
}

fn taker_from(plans: Plans, giver: Size) -> Size? {
  claim every taker in 0..plans.rider_count() {
    (result == taker) == hands_over(plans, giver, taker)
  }

  claim if result is some(taker) { taker < plans.rider_count() }

  plans.new_plan.rider_of(try plans.old_driver(giver))
}

fn giver_to(plans: Plans, taker: Size) -> Size? {
  claim every giver in 0..plans.rider_count() {
    (result == giver) == hands_over(plans, giver, taker)
  }

  claim if result is some(giver) { giver < plans.rider_count() }

  plans.old_plan.rider_of(try plans.new_driver(taker))
}

pub fn Untangled.chain_of(self, rider: Size) -> Size? {
  claim every number, chain in @chains { (result == number) == chain.has(rider) }
  claim if result is some(number) { number < @chains.size }

  @chains.find_where(chain => chain.has(rider))
}

// The plan that follows the new one along the accepted chains, and the old one everywhere else.
// Being a Plan, it has no double booking, whichever chains those are.
pub fn Untangled.blend(self, accepted: [Size]) -> Plan {
  claim never panics
  claim result.drivers.size == @plans.rider_count()
  claim every number, chain in @chains {
    every rider in chain {
      result.drivers[rider]
        == if accepted.has(number) { @plans.new_driver(rider) } else { @plans.old_driver(rider) }
    }
  }

  claim every rider in 0..@plans.rider_count() {
    @plans.differ_on(rider) or result.drivers[rider] == @plans.old_driver(rider)
  }

  Plan.of(List.filled_by(@plans.rider_count(), rider => {
    is_accepted = @chain_of(rider) is some(number) and accepted.has(number)
    if is_accepted { @plans.new_driver(rider) } else { @plans.old_driver(rider) }
  }))
}
