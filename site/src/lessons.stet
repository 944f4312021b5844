// Picks out the chains that say most about how the two methods differ.
import ./effect { Effect }
import ./measures {
  chain_delays, chain_gains, chain_meters, chain_wait, riders_of, strands_a_rider,
}
import ./story { hidden_delay }
import ./study { Study }
import ./words

pub table Lesson | title: Str {
  biggest_saving | "The biggest saving"
  false_economy  | "A false economy"
  longest_ripple | "The longest ripple"
  hidden_cost    | "One rider pays for the rest"
  one_more       | "Room for one more"
  step_back      | "A step backward"
}

pub data Example { key chain: Size, lesson: Lesson }

// What a reader takes each title to say about its chain.
spec fn is_true_of(lesson: Lesson, study: Study, chain: Size) -> Bool {
  (wait, meters) = (chain_wait(study, chain), chain_meters(study, chain))
  strands = strands_a_rider(study, chain)
  match lesson {
    :biggest_saving => not strands and wait < 0
    :false_economy => strands and meters < 0
    :longest_ripple => riders_of(study, chain).size > 2
    :hidden_cost => not strands and wait <= 0 and chain_delays(study, chain) == 1
    :one_more => not strands and chain_gains(study, chain) > 0
    :step_back => not strands and wait >= 0 and meters >= 0 and wait + meters > 0
  }
}

// Each lesson gets its best chain, and is left out if an earlier lesson has that one.
pub fn suggestions(study: Study) -> List<Example> {
  claim every example in result { is_true_of(example.lesson, study, example.chain) }

  claim every example in result {
    if strands_a_rider(study, example.chain) { example.lesson is :false_economy | :longest_ripple }
  }

  var found = List<Example>()
  for lesson in Lesson.all {
    chain = study.chains().max_by(it => strength(study, it, lesson)) else break
    if strength(study, chain, lesson) > 0 and not found.any(example => example.chain == chain) {
      found.push(Example { chain, lesson })
    }
  }

  found
}

// How a chain is introduced in a list, or as an example in the report.
pub type Heading { pub readonly key chain: Size, pub readonly title: Text, pub readonly gist: Text }

// Every chain's heading, in order. A chain that wasn't suggested goes by its verdict.
pub fn headings(study: Study) -> List<Heading> {
  claim result.size == study.untangled.chains.size
  claim every chain, heading in result {
    heading.chain == chain and heading.gist == words.gist(Effect.of(study, chain))
  }

  claim every chain, heading in result {
    if strands_a_rider(study, chain) {
      heading.gist == "Strands a rider, so it’s not a saving"
        and (heading.title == "Strands a rider"
          or heading.title == "A false economy"
          or heading.title == "The longest ripple")
    }
  }

  suggested = suggestions(study)
  study.chains().map(chain => {
    effect = Effect.of(study, chain)
    example = suggested.first_where(it => it.chain == chain)
    title = example.map(it => it.lesson.title) else effect.verdict().label
    Heading { chain, title, gist: words.gist(effect) }
  })
}

// How well a chain shows a lesson, as a score that only ranks chains for that lesson. At zero or
// below, it doesn't show it at all.
fn strength(study: Study, chain: Size, lesson: Lesson) -> Int {
  effect = Effect.of(study, chain)
  riders: Int = study.untangled.chains[chain].size
  match (lesson, effect.verdict()) {
    (:biggest_saving, _) => -(effect.wait_change else 0)
    (:false_economy, :strands) => -effect.meters_change
    (:longest_ripple, _) => riders - 2
    (:hidden_cost, :gain | :trade_off) => {
      delay = hidden_delay(study, chain) else return 0
      if delay.others == 0 { delay.seconds } else { 0 }
    }
    (:one_more, :pickup) => riders
    (:step_back, :loss) => (effect.wait_change else 0) + effect.meters_change
    else => 0
  }
}
