// One moment in a grid city: where everyone is, and what it takes for a driver to reach a rider.

pub const meters_per_block = 200
pub const seconds_per_block = 30

pub type Street = Int where 0 <= it <= 99, "must be a whole number from 0 to 99"
pub type Seconds = Int where 0 <= it <= 7200, "must be a whole number from 0 to 7200"

pub data Corner { x: Street, y: Street }

pub data Rider { name: Text, at: Corner, waited: Seconds = 0 }

// A driver who is still dropping someone off can only set out after `free_in` seconds.
pub data Driver { name: Text, at: Corner, free_in: Seconds = 0 }

// Sheets and exports know people by name alone, so two drivers of one name would read as one who is
// booked twice, and a blank name as no car.
pub data City { riders: List<Rider>, drivers: List<Driver> }
  where are_distinct(riders.map(it => it.name)) and are_distinct(drivers.map(it => it.name))

// Whether every name has something in it, and none is repeated.
fn are_distinct(names: [Text]) -> Bool {
  claim result == every at, name in names {
    name != "" and every earlier in 0..at { names[earlier] != name }
  }

  for at, name in names {
    if name.is_empty() or names[..at].has(name) { return false }
  }

  true
}

pub fn blocks_between(a: Corner, b: Corner) -> Int {
  claim result == max(a.x, b.x) - min(a.x, b.x) + max(a.y, b.y) - min(a.y, b.y)

  (a.x - b.x).abs() + (a.y - b.y).abs()
}

// How far the driver goes with nobody in the car, in meters.
pub fn empty_drive(rider: Rider, driver: Driver) -> Int {
  claim result == 200 * blocks_between(rider.at, driver.at)

  blocks_between(driver.at, rider.at) * meters_per_block
}

// The seconds from now until the driver is at the rider's corner.
pub fn arrival(rider: Rider, driver: Driver) -> Int {
  driver.free_in + blocks_between(driver.at, rider.at) * seconds_per_block
}

// The rider's whole wait in seconds, from asking for a car to getting in.
pub fn wait(rider: Rider, driver: Driver) -> Int {
  claim result == rider.waited + driver.free_in + 30 * blocks_between(rider.at, driver.at)

  rider.waited + arrival(rider, driver)
}
