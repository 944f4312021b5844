// The lemmas behind `untangle`.
part of chains

// The last rider's old driver goes to someone in the chain, or to nobody.
spec fn hands_nobody_out(plans: Plans, chain: [Size]) -> Bool {
  every taker in 0..plans.rider_count() {
    if hands_over(plans, chain[chain.size - 1], taker) { chain.has(taker) }
  }
}

// A rider has only one giver and one taker, so a chain could only be open at its ends.
proof fn closed_at_both_ends(plans: Plans, chain: [Size]) {
  require is_linked(plans, chain) and hands_nobody_out(plans, chain)
  require every giver in 0..plans.rider_count() {
    if hands_over(plans, giver, chain[0]) { chain.has(giver) }
  }

  claim is_closed(plans, chain)
}

// No link crosses the edge of a closed group, so a chain can't be partly inside one.
proof fn all_in_or_all_out(plans: Plans, chain: [Size], group: [Size]) {
  require is_linked(plans, chain) and is_closed(plans, group)
  claim every rider in chain { group.has(rider) == group.has(chain[0]) }
}

// A chain repeats nobody, so it can't grow for ever.
proof fn no_longer_than_the_city(plans: Plans, chain: [Size]) {
  require is_linked(plans, chain)
  claim chain.size <= plans.rider_count()

  pigeonhole_in_range(chain, rider => rider, 0, plans.rider_count())
}
