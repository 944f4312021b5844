// Tells a chain in plain sentences.
import ./delays { Worst }
import ./effect { Effect }
import ./measures { chain_delays, chain_wait, loses_car, riders_of, strands_a_rider }
import ./strand { is_loop, stops_of }
import ./study { Study, Swap }
import ./words { distance, duration, written_duration }

// What the chain comes to as a whole.
pub fn summary(study: Study, chain: Size) -> Text {
  // The sentences are written out here too, so that they can't be reworded as a saving unnoticed.
  spec wait = chain_wait(study, chain)
  spec admission = " The others’ total waiting is up ".bytes + written_duration(wait) + ".".bytes
  claim every rider in riders_of(study, chain) {
    if loses_car(study, study.untangled.plans.new_plan, rider) {
      result.bytes
        == study.city.riders[rider].name.bytes
          + " is left with no car. That wait has no end, so the chain ".bytes
          + "is not a saving, however the other figures look.".bytes
          + (if wait > 0 { admission } else { [] })
    }
  }

  effect = Effect.of(study, chain)
  wait_change = effect.wait_change else return stranding_summary(study, chain, effect.counted_wait)
  overall = in_total(study, chain, wait_change, effect.meters_change)
  delay = hidden_delay(study, chain) else return overall
  worst = "{study.rider_name(delay.rider)} waits {duration(delay.seconds)} longer"
  if delay.others == 0 { return "{overall}\nBut {worst}." }
  "{overall}\nBut {worst}, and {delay.others.with_noun("other is", "others are")} delayed too."
}

fn in_total(study: Study, chain: Size, wait_change: Int, meters_change: Int) -> Text {
  swaps = study.swaps(chain)
  waiting = compared(wait_change, duration(wait_change.abs()))
  if swaps.first_where(swap => swap.picks_up()) is some(extra) {
    pickup = "{study.rider_name(extra.rider)} gets a car, and has none in the old plan."
    if swaps.size == 1 { return pickup }
    return "{pickup} The others’ total waiting is {waiting}."
  }

  driving = compared(meters_change, distance(meters_change.abs()))
  "Waiting is {waiting}, and empty driving is {driving}."
}

// The other riders get a figure only for a delay, since any other would read as a saving.
fn stranding_summary(study: Study, chain: Size, delay: Int) -> Text {
  lost =
    study.swaps(chain).first_where(swap => swap.strands()) else panic("the chain strands someone")
  others = if delay > 0 { " The others’ total waiting is up {duration(delay)}." } else { "" }
  "{study.rider_name(lost.rider)} is left with no car. That wait has no end, so the chain "
    + "is not a saving, however the other figures look.{others}"
}

// The rider who is delayed most, by how long, and how many others are delayed as well.
pub data Delay { rider: Size, seconds: Int, others: Int }

// The delay in a chain whose total shows none.
pub fn hidden_delay(study: Study, chain: Size) -> Delay? {
  claim if result is some(delay) {
    not strands_a_rider(study, chain)
      and chain_wait(study, chain) <= 0
      and chain_delays(study, chain) == delay.others + 1
  }

  if (try Effect.of(study, chain).wait_change) > 0 { return none }
  :delayed(_, seconds) = Worst.of_chain(study, chain) else return none

  // Of riders who tie, `Worst` names the first in the city's order. A summary is read with the
  // chain's steps, and names the first of those.
  swaps = study.swaps(chain)
  first = swaps.first_where(swap => swap.wait_change() == seconds) else panic("it's this chain's")
  delayed = swaps.count(swap => (swap.wait_change() else 0) > 0)
  Delay { rider: first.rider, seconds, others: delayed - 1 }
}

fn compared(change: Int, amount: Str) -> Text {
  if change < 0 { "down {amount}" } else if change > 0 { "up {amount}" } else { "unchanged" }
}

// One swap, told so that the driver whom it displaces begins the next.
pub fn step(study: Study, swap: Swap) -> Text {
  rider = study.rider_name(swap.rider)
  old_driver = swap.old_trip.map(trip => study.driver_name(trip.driver).text())
  new_driver = swap.new_trip.map(trip => study.driver_name(trip.driver).text())
  match (old_driver, new_driver) {
    (some(from), some(to)) => "{to} takes {rider} from {from}."
    (some(from), none) => "{rider} loses {from}, and gets no other."
    (none, some(to)) => "{to} picks up {rider}, who had no car."
    (none, none) => panic("a chain holds only riders whose driver changes")
  }
}

// Why the displacements stop, unless the last step already says.
pub fn ending(study: Study, chain: Size) -> Text? {
  stops = stops_of(study, chain)
  :driver(driver) = stops[stops.size - 1] else return none
  name = study.driver_name(driver)
  if is_loop(stops) {
    "{name} is where this began, so the loop closes."
  } else {
    "{name} is left idle."
  }
}
