// The average wait of the riders whom the old plan serves, in that plan and in another.
import ./measures { has_car, loses_car, riders_of, strands_a_rider, whole_wait }
import ./plan { Plan }
import ./promises { only_a_stranding_chain_strands }
import ./study { Study }

// In whole seconds. A stranded rider's wait has no end, so `after` is none if there is one.
pub type Average { pub readonly before: Int, pub readonly after: Int? }

// Whether that's the average of those of these riders whom the old plan serves.
pub spec fn is_average(average: Average?, study: Study, plan: Plan, riders: [Size]) -> Bool {
  old_plan = study.untangled.plans.old_plan
  count = riders.count(rider => has_car(old_plan, rider))
  found = average else return count == 0
  is_anyone_stranded = any rider in riders { loses_car(study, plan, rider) }
  count > 0
    and is_nearest(found.before, total_wait(study, old_plan, riders), count)
    and match found.after {
      some(after) =>
        not is_anyone_stranded and is_nearest(after, total_wait(study, plan, riders), count)
      none => is_anyone_stranded
    }
}

spec fn total_wait(study: Study, plan: Plan, riders: [Size]) -> Int {
  old_plan = study.untangled.plans.old_plan
  riders.sum(rider => if has_car(old_plan, rider) { whole_wait(study, plan, rider) } else { 0 })
}

// Whether total / count is at most half a second below this figure, or less than half above it.
spec fn is_nearest(figure: Int, total: Int, count: Int) -> Bool {
  (2 * figure - 1) * count <= 2 * total < (2 * figure + 1) * count
}

pub fn Average.of_chain(study: Study, chain: Size) -> Average? {
  claim is_average(result, study, study.untangled.plans.new_plan, riders_of(study, chain))

  // No figure could make a stranding look like a saving.
  claim strands_a_rider(study, chain) == (result is some(average) and average.after is none)

  average_among(study, study.untangled.plans.new_plan, study.untangled.chains[chain])
}

pub fn Average.of_blend(study: Study, accepted: [Size]) -> Average? {
  claim is_average(result, study, study.untangled.blend(accepted), study.riders())
  claim (any chain in accepted { strands_a_rider(study, chain) })
    == (result is some(average) and average.after is none)

  proof only_a_stranding_chain_strands(study, accepted)
  average_among(study, study.untangled.blend(accepted), study.riders())
}

fn average_among(study: Study, plan: Plan, riders: [Size]) -> Average? {
  claim is_average(result, study, plan, riders)

  spec old_plan = study.untangled.plans.old_plan
  var count = 0, old_total = 0, new_total = 0, is_anyone_stranded = false
  for at, rider in riders {
    invariant count == riders[..at].count(it => has_car(old_plan, it))
    invariant old_total == total_wait(study, old_plan, riders[..at])
    invariant is_anyone_stranded == any it in riders[..at] { loses_car(study, plan, it) }
    invariant is_anyone_stranded or new_total == total_wait(study, plan, riders[..at])

    swap = study.swap_in(plan, rider)
    old_trip = swap.old_trip else continue
    count += 1
    old_total += old_trip.wait
    match swap.new_trip {
      some(trip) => new_total += trip.wait
      none => is_anyone_stranded = true
    }
  }

  if count == 0 { return none }
  Average {
    before: rounded_mean(old_total, count),
    after: if is_anyone_stranded { none } else { rounded_mean(new_total, count) },
  }
}

// A half goes up.
fn rounded_mean(total: Int, count: Int) -> Int {
  require count > 0
  claim is_nearest(result, total, count)

  (2 * total + count).floor_div(2 * count)
}
