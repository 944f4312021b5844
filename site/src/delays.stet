// Who pays most for a chain, or for a blend.
import ./measures { extra_wait, loses_car, riders_of }
import ./plan { Plan }
import ./study { Study }

// Being stranded is worse than any delay.
pub type Worst = nobody | delayed(rider: Size, seconds: Int) | stranded(rider: Size)

pub fn Worst.rider(self) -> Size? {
  match self {
    :nobody => none
    :delayed(rider, _) | :stranded(rider) => rider
  }
}

// Whether that's the worst that the plan does to these riders, and the first to whom it does it.
pub spec fn is_worst(worst: Worst, study: Study, plan: Plan, riders: [Size]) -> Bool {
  match worst {
    :nobody => every other in riders {
      not loses_car(study, plan, other) and extra_wait(study, plan, other) <= 0
    }
    :delayed(rider, seconds) => riders.has(rider)
      and seconds == extra_wait(study, plan, rider)
      and seconds > 0
      and every other in riders {
        delay = extra_wait(study, plan, other)
        not loses_car(study, plan, other)
          and (delay < seconds or (delay == seconds and rider <= other))
      }
    :stranded(rider) => riders.has(rider)
      and loses_car(study, plan, rider)
      and every other in riders { rider <= other or not loses_car(study, plan, other) }
  }
}

pub fn Worst.of_chain(study: Study, chain: Size) -> Worst {
  claim is_worst(result, study, study.untangled.plans.new_plan, riders_of(study, chain))

  worst_among(study, study.untangled.plans.new_plan, study.untangled.chains[chain])
}

pub fn Worst.of_blend(study: Study, accepted: [Size]) -> Worst {
  claim is_worst(result, study, study.untangled.blend(accepted), study.riders())

  worst_among(study, study.untangled.blend(accepted), study.riders())
}

// A chain's riders aren't in the city's order, so a tie goes by their numbers. A chain's summary
// breaks a tie differently, in `story.hidden_delay`.
fn worst_among(study: Study, plan: Plan, riders: [Size]) -> Worst {
  claim is_worst(result, study, plan, riders)

  var worst = Worst.nobody
  for at, rider in riders {
    invariant is_worst(worst, study, plan, riders[..at])

    swap = study.swap_in(plan, rider)
    delay = swap.wait_change() else 0
    is_worse = match worst {
      :nobody => swap.strands() or delay > 0
      :delayed(other, most) => swap.strands() or delay > most or (delay == most and rider < other)
      :stranded(other) => swap.strands() and rider < other
    }

    if is_worse {
      worst = if swap.strands() { :stranded(rider) } else { :delayed(rider, delay) }
    }
  }

  worst
}
