// Picks out the chains that say most about how the two methods differ.
import ./effect { Effect }
import ./measures { strands_a_rider }
import ./story { hidden_delay }
import ./study { Study }

pub table Lesson | title: Str {
  biggest_saving | "The biggest saving"
  false_economy  | "A false economy"
  longest_ripple | "The longest ripple"
  hidden_cost    | "One rider pays for the rest"
  one_more       | "Room for one more"
  step_back      | "A step backward"
}

pub data Example { key chain: Size, lesson: Lesson }

// Each lesson gets its best chain, and is left out if an earlier lesson has that one.
pub fn suggestions(study: Study) -> List<Example> {
  claim every example in result {
    if example.lesson == :biggest_saving { not strands_a_rider(study, example.chain) }
  }

  var found = List<Example>()
  for lesson in Lesson.all {
    chain = study.chains().max_by(it => strength(study, it, lesson)) else break
    if strength(study, chain, lesson) > 0 and not found.any(example => example.chain == chain) {
      found.push(Example { chain, lesson })
    }
  }

  found
}

// A chain that wasn't suggested goes by its verdict.
pub fn title_of(study: Study, chain: Size, suggested: [Example]) -> Text {
  match suggested.first_where(example => example.chain == chain) {
    some(example) => example.lesson.title
    none => Effect.of(study, chain).verdict().label
  }
}

// How well a chain shows a lesson, as a score that only ranks chains for that lesson. At zero or
// below, it doesn't show it at all.
fn strength(study: Study, chain: Size, lesson: Lesson) -> Int {
  effect = Effect.of(study, chain)
  riders: Int = study.untangled.chains[chain].size
  match (lesson, effect.verdict()) {
    (:biggest_saving, _) => -(effect.wait_change else 0)
    (:false_economy, :strands) => -effect.meters_change
    (:longest_ripple, _) => riders - 2
    (:hidden_cost, :gain | :trade_off) => hidden_delay(study, chain).map(it => it.1) else 0
    (:one_more, :pickup) => riders
    (:step_back, :loss) => (effect.wait_change else 0) + effect.meters_change
    else => 0
  }
}
