// A city with its two plans, and what each chain does to the riders' waits and the empty driving.
import ./chains { Plans, Untangled, untangle }
import ./city { City }
import ./plan { Plan }

pub data Study { city: City, untangled: Untangled }

// A driver's trip to a rider, with the rider's wait in seconds and the empty drive in meters.
pub data Trip { driver: Size, wait: Int, meters: Int }

// What one rider of a chain gets from each plan.
pub data Swap { key rider: Size, old_trip: Trip?, new_trip: Trip? }

pub fn Study.new(take city: City, take old_plan: Plan, take new_plan: Plan) -> Study {
  require old_plan.drivers.size == city.riders.size and new_plan.drivers.size == city.riders.size

  Study { city, untangled: untangle(Plans { old_plan, new_plan }) }
}

// A chain is known by its position, and these are all of them.
pub fn Study.chains(self) -> List<Size> { List.filled_by(@untangled.chains.size, at => Size(at)) }

pub fn Study.rider_name(self, rider: Size) -> Str { @city.riders[rider].name }
pub fn Study.driver_name(self, driver: Size) -> Str { @city.drivers[driver].name }

pub fn Study.trip(self, plan: Plan, rider: Size) -> Trip? {
  driver = try plan.drivers[rider]
  Trip {
    driver,
    wait: city.wait(@city.riders[rider], @city.drivers[driver]),
    meters: city.empty_drive(@city.riders[rider], @city.drivers[driver]),
  }
}

pub fn Study.swap(self, rider: Size) -> Swap {
  plans = @untangled.plans
  Swap { rider, old_trip: @trip(plans.old_plan, rider), new_trip: @trip(plans.new_plan, rider) }
}

pub fn Study.swaps(self, chain: Size) -> List<Swap> {
  @untangled.chains[chain].map(rider => @swap(rider))
}

pub fn Swap.strands(self) -> Bool { @old_trip is not none and @new_trip is none }
pub fn Swap.picks_up(self) -> Bool { @old_trip is none and @new_trip is not none }

// Only a rider who has a driver in both plans has two waits to compare.
pub fn Swap.wait_change(self) -> Int? { (try @new_trip).wait - (try @old_trip).wait }

pub fn Swap.meters_change(self) -> Int { (@new_trip?.meters else 0) - (@old_trip?.meters else 0) }
