// The spec's rules about chains and blends, from the plans that go in to what comes out.
// They read the plans' own lists, and share no helper with the code that they judge.
import ./city { City }
import ./measures { loses_car, strands_a_rider }
import ./plan { Plan }
import ./study { Study, fits }

pub proof fn every_difference_is_in_exactly_one_chain(city: City, old_plan: Plan, new_plan: Plan) {
  require fits(old_plan, city) and fits(new_plan, city)

  spec chains = Study(city, old_plan, new_plan).untangled.chains
  claim every rider in 0..city.riders.size {
    (old_plan.drivers[rider] != new_plan.drivers[rider]) == any chain in chains { chain.has(rider) }
  }

  claim every a, first in chains {
    every b, second in chains {
      every rider in first { a == b or not second.has(rider) }
    }
  }

  // A driver who changes riders leaves one and joins the other in the same chain.
  claim every chain in chains {
    every left in 0..city.riders.size {
      every joined in 0..city.riders.size {
        if old_plan.drivers[left] is not none
            and old_plan.drivers[left] == new_plan.drivers[joined] {
          chain.has(left) == chain.has(joined)
        }
      }
    }
  }
}

pub proof fn any_mix_of_chains_is_a_plan(study: Study, accepted: [Size]) {
  spec plans = study.untangled.plans
  spec blend = study.untangled.blend(accepted).drivers
  claim blend.size == study.city.riders.size
  claim every a, first in blend {
    every b, second in blend { a == b or first is none or first != second }
  }

  claim every rider, driver in blend {
    is_accepted = any number, chain in study.untangled.chains {
      accepted.has(number) and chain.has(rider)
    }

    driver
      == if is_accepted { plans.new_plan.drivers[rider] } else { plans.old_plan.drivers[rider] }
  }
}

// So a page that warns about the stranding chains misses nobody.
pub proof fn only_a_stranding_chain_strands(study: Study, accepted: [Size]) {
  claim if study.untangled.blend(accepted) returns blend {
    (any rider in 0..study.city.riders.size { loses_car(study, blend, rider) })
      == any chain in accepted { strands_a_rider(study, chain) }
  }
}
