// The blended plan as it's exported, with a line for each rider.
import ./measures { loses_car, name_of, stranded_names, strands_a_rider }
import ./promises { only_a_stranding_chain_strands }
import ./sheets
import ./study { Study, Trip }
import ./words

// `plan` says where the rider's outcome comes from, which is "old", "new" or "both".
pub data Assignment {
  rider: Text,
  driver: Text,
  trip: Trip?,
  is_stranded: Bool,
  chain: Text,
  plan: Text,
}

pub fn Assignment.outcome(self) -> Str {
  if @is_stranded { "stranded" } else if @trip is none { "no car" } else { "served" }
}

pub fn assignments(study: Study, accepted: [Size]) -> List<Assignment> {
  spec plan = study.untangled.blend(accepted)
  claim result.size == study.city.riders.size

  // Each line is its rider's part of the blend.
  claim every rider, line in result {
    line.rider == study.city.riders[rider].name
      and line.driver
        == (if plan.drivers[rider] is some(it) { study.city.drivers[it].name } else { "" })
      and line.trip == study.trip(plan, rider)
      and line.is_stranded == loses_car(study, plan, rider)
  }

  claim every rider, line in result {
    match study.untangled.chain_of(rider) {
      some(chain) => line.chain == words.letter(chain)
        and line.plan == (if accepted.has(chain) { "new" } else { "old" })
      none => line.chain == "" and line.plan == "both"
    }
  }

  // Whoever reads the export finds no rider twice, and no driver.
  claim every later, line in result {
    every earlier in 0..later {
      line.rider != result[earlier].rider
        and (line.driver == "" or line.driver != result[earlier].driver)
    }
  }

  blend = study.untangled.blend(accepted)
  List.filled_by(blend.drivers.size, rider => {
    trip = study.trip(blend, rider)
    chain = study.untangled.chain_of(rider)
    Assignment {
      rider: study.rider_name(rider),
      driver: trip.map(it => study.driver_name(it.driver).text()) else "",
      trip,
      is_stranded: trip is none and study.untangled.plans.old_driver(rider) is not none,
      chain: chain.map(it => words.letter(it)) else "",
      plan: match chain {
        some(number) => if accepted.has(number) { "new" } else { "old" }
        none => "both"
      },
    }
  })
}

// A warning that names whoever the blend strands, if it strands anyone.
pub fn stranding_warning(study: Study, accepted: [Size]) -> Text? {
  spec stranded = stranded_names(study, study.untangled.blend(accepted))
  claim (result is not none) == any chain in accepted { strands_a_rider(study, chain) }
  claim if result is some(warning) {
    noun = if stranded.size == 1 { " rider" } else { " riders" }
    warning.bytes
      == "This blend strands ".bytes
        + decimal_with_commas(stranded.size)
        + noun.bytes
        + " whom the old plan serves: ".bytes
        + stranded.join(", ").bytes
        + ".".bytes
  }

  names = stranded_among(study, accepted)
  if names.is_empty() { return none }
  "This blend strands {names.size.with_noun("rider", "riders")} whom the old plan serves: {names.join(", ")}."
}

fn stranded_among(study: Study, accepted: [Size]) -> List<Text> {
  claim result == stranded_names(study, study.untangled.blend(accepted))
  claim (result.size > 0) == any chain in accepted { strands_a_rider(study, chain) }

  lines = assignments(study, accepted)
  spec plan = study.untangled.blend(accepted)
  var names = List<Text>()
  for at, line in lines {
    invariant names == range_list(0, at)
      .filter(rider => loses_car(study, plan, rider))
      .map(rider => name_of(study, rider))
    invariant (names.size > 0) == any rider in 0..at { loses_car(study, plan, rider) }

    if line.is_stranded { names.push(line.rider) }
  }

  proof only_a_stranding_chain_strands(study, accepted)
  names
}

// A rider with no car has blanks for figures, and not zeros.
pub fn as_csv(study: Study, accepted: [Size]) -> Text {
  var sheet = sheets.new_sheet([
    "rider", "driver", "outcome", "wait_seconds", "empty_meters", "chain", "plan",
  ])
  for line in assignments(study, accepted) {
    wait = line.trip.map(trip => "{trip.wait}") else ""
    meters = line.trip.map(trip => "{trip.meters}") else ""
    sheet.write_row([line.rider, line.driver, line.outcome(), wait, meters, line.chain, line.plan])
  }

  sheet.take_text()
}
