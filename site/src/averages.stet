// The average wait of the riders whom the old plan serves, in that plan and in another.
import ./plan { Plan }
import ./study { Study }

// In whole seconds. A stranded rider's wait has no end, so `after` is none if there is one.
pub type Average { pub readonly before: Int, pub readonly after: Int? }

pub fn Average.of_chain(study: Study, chain: Size) -> Average? {
  average_among(study, study.untangled.plans.new_plan, study.untangled.chains[chain])
}

pub fn Average.of_blend(study: Study, accepted: [Size]) -> Average? {
  average_among(study, study.untangled.blend(accepted), study.riders())
}

fn average_among(study: Study, plan: Plan, riders: [Size]) -> Average? {
  var count = 0, old_total = 0, new_total = 0, is_anyone_stranded = false
  for rider in riders {
    swap = study.swap_in(plan, rider)
    old_trip = swap.old_trip else continue
    count += 1
    old_total += old_trip.wait
    match swap.new_trip {
      some(trip) => new_total += trip.wait
      none => is_anyone_stranded = true
    }
  }

  if count == 0 { return none }
  Average {
    before: rounded_mean(old_total, count),
    after: if is_anyone_stranded { none } else { rounded_mean(new_total, count) },
  }
}

// A half goes up.
fn rounded_mean(total: Int, count: Int) -> Int { (2 * total + count).floor_div(2 * count) }
