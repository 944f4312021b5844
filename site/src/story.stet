// Tells a chain in plain sentences.
import ./effect { Effect }
import ./measures { loses_car, riders_of }
import ./strand { is_loop, stops_of }
import ./study { Study, Swap }
import ./words { distance, duration }

// What the chain comes to as a whole.
pub fn summary(study: Study, chain: Size) -> Text {
  // The sentence is written out here too, so that it can't be reworded as a saving unnoticed.
  claim every rider in riders_of(study, chain) {
    if loses_car(study, study.untangled.plans.new_plan, rider) {
      result.bytes
        == study.city.riders[rider].name.bytes
          + " is left with no car. That wait has no end, so the chain ".bytes
          + "is not a saving, however the other figures look.".bytes
    }
  }

  effect = Effect.of(study, chain)
  wait_change = effect.wait_change else return stranding_summary(study, chain)
  swaps = study.swaps(chain)
  waiting = compared(wait_change, duration(wait_change.abs()))
  if swaps.first_where(swap => swap.picks_up()) is some(extra) {
    pickup = "{study.rider_name(extra.rider)} gets a car, and has none in the old plan."
    return if swaps.size == 1 { pickup } else { "{pickup} Everyone else’s waiting is {waiting}." }
  }

  driving = compared(effect.meters_change, distance(effect.meters_change.abs()))
  overall = "Waiting is {waiting}, and empty driving is {driving}."
  (rider, delay) = hidden_delay(study, chain) else return overall
  "{overall}\nBut {study.rider_name(rider)} waits {duration(delay)} longer."
}

// This has no figure for the other riders, since any figure would read as a saving.
fn stranding_summary(study: Study, chain: Size) -> Text {
  lost =
    study.swaps(chain).first_where(swap => swap.strands()) else panic("the chain strands someone")
  "{study.rider_name(lost.rider)} is left with no car. That wait has no end, so the chain "
    + "is not a saving, however the other figures look."
}

// The rider who is delayed most, and by how long, in a chain whose total shows no delay.
pub fn hidden_delay(study: Study, chain: Size) -> (Size, Int)? {
  if (try Effect.of(study, chain).wait_change) > 0 { return none }
  worst = try study.swaps(chain).max_by(swap => swap.wait_change() else 0)
  delay = try worst.wait_change()
  if delay > 0 { (worst.rider, delay) } else { none }
}

fn compared(change: Int, amount: Str) -> Text {
  if change < 0 { "down {amount}" } else if change > 0 { "up {amount}" } else { "unchanged" }
}

// One swap, told so that the driver whom it displaces begins the next.
pub fn step(study: Study, swap: Swap) -> Text {
  rider = study.rider_name(swap.rider)
  old_driver = swap.old_trip.map(trip => study.driver_name(trip.driver).text())
  new_driver = swap.new_trip.map(trip => study.driver_name(trip.driver).text())
  match (old_driver, new_driver) {
    (some(from), some(to)) => "{to} takes {rider} from {from}."
    (some(from), none) => "{rider} loses {from}, and gets no other."
    (none, some(to)) => "{to} picks up {rider}, who had no car."
    (none, none) => panic("a chain holds only riders whose driver changes")
  }
}

// Why the displacements stop, unless the last step already says.
pub fn ending(study: Study, chain: Size) -> Text? {
  stops = stops_of(study, chain)
  :driver(driver) = stops[stops.size - 1] else return none
  name = study.driver_name(driver)
  if is_loop(stops) {
    "{name} is where this began, so the loop closes."
  } else {
    "{name} is left idle."
  }
}
