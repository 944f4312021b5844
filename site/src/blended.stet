// The blended plan as it's exported, with a line for each rider.
import ./sheets
import ./study { Study, Trip }
import ./words

// `plan` says where the rider's outcome comes from, which is "old", "new" or "both".
pub data Assignment {
  rider: Text,
  driver: Text,
  trip: Trip?,
  is_stranded: Bool,
  chain: Text,
  plan: Text,
}

pub fn Assignment.outcome(self) -> Str {
  if @is_stranded { "stranded" } else if @trip is none { "no car" } else { "served" }
}

pub fn assignments(study: Study, accepted: [Size]) -> List<Assignment> {
  blend = study.untangled.blend(accepted)
  List.filled_by(blend.drivers.size, rider => {
    trip = study.trip(blend, rider)
    chain = study.untangled.chain_of(rider)
    Assignment {
      rider: study.rider_name(rider),
      driver: trip.map(it => study.driver_name(it.driver).text()) else "",
      trip,
      is_stranded: trip is none and study.untangled.plans.old_driver(rider) is not none,
      chain: chain.map(it => words.letter(it)) else "",
      plan: match chain {
        some(number) => if accepted.has(number) { "new" } else { "old" }
        none => "both"
      },
    }
  })
}

// A warning that names whoever the blend strands, if it strands anyone.
pub fn stranding_warning(study: Study, accepted: [Size]) -> Text? {
  names = assignments(study, accepted).filter(it => it.is_stranded).map(it => it.rider)
  if names.is_empty() { return none }
  "This blend strands {names.size.with_noun("rider", "riders")} whom the old plan serves: {names.join(", ")}."
}

// A rider with no car has blanks for figures, and not zeros.
pub fn as_csv(study: Study, accepted: [Size]) -> Text {
  var sheet = sheets.new_sheet([
    "rider", "driver", "outcome", "wait_seconds", "empty_meters", "chain", "plan",
  ])
  for line in assignments(study, accepted) {
    wait = line.trip.map(trip => "{trip.wait}") else ""
    meters = line.trip.map(trip => "{trip.meters}") else ""
    sheet.write_row([line.rider, line.driver, line.outcome(), wait, meters, line.chain, line.plan])
  }

  sheet.take_text()
}
