// A city with its two plans, and what each chain does to the riders' waits and the empty driving.
import ./chains { Plans, Untangled, untangle }
import ./city { City }
import ./plan { Plan }

pub type Study { pub readonly city: City, pub readonly untangled: Untangled }
  claim fits(@untangled.plans.old_plan, @city) and fits(@untangled.plans.new_plan, @city)

// Whether the plan has a slot for each of the city's riders, and sends only the city's drivers.
pub fn fits(plan: Plan, city: City) -> Bool {
  plan.drivers.size == city.riders.size
    and plan.drivers.all(slot => slot is none or (slot is some(it) and it < city.drivers.size))
}

// A driver's trip to a rider, with the rider's wait in seconds and the empty drive in meters.
pub data Trip { driver: Size, wait: Int, meters: Int }

// What one rider of a chain gets from each plan.
pub data Swap { key rider: Size, old_trip: Trip?, new_trip: Trip? }

pub fn Study.new(take city: City, take old_plan: Plan, take new_plan: Plan) -> Study {
  require fits(old_plan, city) and fits(new_plan, city)
  claim result.city == old city
  claim result.untangled.plans.old_plan == old old_plan
  claim result.untangled.plans.new_plan == old new_plan

  Study { city, untangled: untangle(Plans { old_plan, new_plan }) }
}

// A chain is known by its position, and these are all of them.
pub fn Study.chains(self) -> List<Size> {
  claim result.size == @untangled.chains.size
  claim every at, chain in result { chain == at }

  List.filled_by(@untangled.chains.size, at => Size(at))
}

// So is a rider.
pub fn Study.riders(self) -> List<Size> {
  claim result.size == @city.riders.size
  claim every at, rider in result { rider == at }

  List.filled_by(@city.riders.size, at => Size(at))
}

// Those of the study's chains that are named, each once and in order.
pub fn Study.chains_among(self, named: [Size]) -> List<Size> {
  claim is_ascending(result)
  claim every chain: Size {
    result.has(chain) == (named.has(chain) and chain < @untangled.chains.size)
  }

  var found = List<Size>()
  for chain in 0..@untangled.chains.size {
    if named.has(chain) { found.push(chain) }
  }

  found
}

// Returns the chains in order, with this one added or taken away.
pub fn toggled(chains: [Size], chain: Size) -> List<Size> {
  claim every other: Size { result.has(other) == (chains.has(other) != (other == chain)) }

  if chains.has(chain) {
    chains.filter(it => it != chain)
  } else {
    (chains.list() + [chain]).sorted()
  }
}

pub spec fn is_ascending(chains: [Size]) -> Bool {
  every later in 0..chains.size {
    every earlier in 0..later { chains[earlier] < chains[later] }
  }
}

pub fn Study.rider_name(self, rider: Size) -> Str { @city.riders[rider].name }
pub fn Study.driver_name(self, driver: Size) -> Str { @city.drivers[driver].name }

pub fn Study.trip(self, plan: Plan, rider: Size) -> Trip? {
  claim match result {
    some(trip) => plan.drivers[rider] == trip.driver
      and trip.wait == city.wait(@city.riders[rider], @city.drivers[trip.driver])
      and trip.meters == city.empty_drive(@city.riders[rider], @city.drivers[trip.driver])
    none => plan.drivers[rider] is none
  }

  driver = try plan.drivers[rider]
  Trip {
    driver,
    wait: city.wait(@city.riders[rider], @city.drivers[driver]),
    meters: city.empty_drive(@city.riders[rider], @city.drivers[driver]),
  }
}

pub fn Study.swap(self, rider: Size) -> Swap {
  claim result.rider == rider
  claim result.old_trip == @trip(@untangled.plans.old_plan, rider)
  claim result.new_trip == @trip(@untangled.plans.new_plan, rider)

  @swap_in(@untangled.plans.new_plan, rider)
}

// The same, with another plan, such as a blend, in place of the new one.
pub fn Study.swap_in(self, plan: Plan, rider: Size) -> Swap {
  Swap { rider, old_trip: @trip(@untangled.plans.old_plan, rider), new_trip: @trip(plan, rider) }
}

pub fn Study.swaps(self, chain: Size) -> List<Swap> {
  claim result.size == @untangled.chains[chain].size
  claim every at, rider in @untangled.chains[chain] { result[at] == @swap(rider) }

  @untangled.chains[chain].map(rider => @swap(rider))
}

pub fn Swap.strands(self) -> Bool { @old_trip is not none and @new_trip is none }
pub fn Swap.picks_up(self) -> Bool { @old_trip is none and @new_trip is not none }

// Only a rider who has a driver in both plans has two waits to compare.
pub fn Swap.wait_change(self) -> Int? { (try @new_trip).wait - (try @old_trip).wait }

pub fn Swap.meters_change(self) -> Int { (@new_trip?.meters else 0) - (@old_trip?.meters else 0) }
