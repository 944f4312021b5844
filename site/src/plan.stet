// A dispatch plan says which driver, if any, goes to each rider. Riders and drivers are known by
// their positions in the city's lists.

// Each rider has a single slot, so no rider can have two drivers.
pub type Plan { pub readonly drivers: List<Size?> }
  // No driver has two riders.
  claim has_no_double_booking(@drivers)

pub spec fn has_no_double_booking(drivers: [Size?]) -> Bool {
  every a in 0..drivers.size {
    every b in 0..drivers.size { a == b or drivers[a] is none or drivers[a] != drivers[b] }
  }
}

// A plan in which nobody has a driver yet.
pub fn Plan.empty(rider_count: Size) -> Plan {
  claim result.drivers.size == rider_count
  claim every driver in result.drivers { driver is none }

  Plan { drivers: List<Size?>.filled(rider_count, none) }
}

pub fn Plan.of(take drivers: List<Size?>) -> Plan {
  proved require has_no_double_booking(drivers)
  claim result.drivers == drivers

  Plan { drivers }
}

pub fn Plan.rider_of(self, driver: Size) -> Size? {
  claim every rider in 0..@drivers.size { (result == rider) == (@drivers[rider] == driver) }
  claim if result is some(rider) { rider < @drivers.size }

  @drivers.find_where(it => it == driver)
}

pub type Clash = rider_has(driver: Size) | driver_has(rider: Size)

// Sends a driver to a rider, unless either of them is spoken for.
pub fn Plan.assign(edit self, rider: Size, driver: Size) {
  require rider < @drivers.size
  claim fails == ((old @drivers)[rider] is not none or (old @drivers).has(some(driver)))
  claim if fails { identical(self, old self) } else { @drivers[rider] == driver }
  claim @drivers.size == old @drivers.size
  claim every other in 0..@drivers.size {
    other == rider or @drivers[other] == (old @drivers)[other]
  }

  if @drivers[rider] is some(other) { fail Clash.rider_has(other) }
  if @rider_of(driver) is some(other) { fail Clash.driver_has(other) }
  @drivers[rider] = driver
}
