// Plans and cities for tests.
import random
import ./chains { Plans }
import ./city { City, Corner, Driver, Rider, Seconds, Street }
import ./plan { Plan }
import ./study { Study }

// There are few drivers, so that generated plans often want the same one.
pub type FewDrivers = Size where it < 8
pub data Wish { old_driver: FewDrivers?, new_driver: FewDrivers? }

// A rider whose driver is already taken goes without.
pub fn plan_of(drivers: [Size?]) -> Plan {
  var plan = Plan.empty(drivers.size)
  for rider, wanted in drivers {
    if wanted is some(driver) and plan.rider_of(driver) is none {
      plan.assign(rider, driver) catch _ { panic("both are free") }
    }
  }

  plan
}

pub fn plans_of(old_drivers: [Size?], new_drivers: [Size?]) -> Plans {
  Plans { old_plan: plan_of(old_drivers), new_plan: plan_of(new_drivers) }
}

pub fn plans_from(wishes: [Wish]) -> Plans {
  plans_of(wishes.map(wish => wish.old_driver), wishes.map(wish => wish.new_driver))
}

// A city of any shape for those plans, with every driver that a Wish can name.
pub fn study_from(wishes: [Wish], seed: u16) -> Study {
  var rng = random.new(seed)
  riders =
    List.filled_by(wishes.size, n => rider("R{n}", rng.below(9), rng.below(9), rng.below(200)))
  drivers = List.filled_by(8, n => driver("D{n}", rng.below(9), rng.below(9), rng.below(3) * 45))
  plans = plans_from(wishes)
  Study(City { riders, drivers }, plans.old_plan, plans.new_plan)
}

// A town that's small enough to work out by hand. Cy keeps his driver, and Jo never has one.
//
//   Chain  Riders    Verdict          Waiting   Empty driving
//   A      Ana, Ben  clear gain       -240 s    -1600 m
//   B      Dee, Eli  strands Dee      none      -2200 m
//   C      Fay, Gus  picks up Gus     +60 s     +800 m
//   D      Hal       trade-off        -90 s     +400 m
//   E      Ivy       clear loss       +105 s    +600 m
pub fn small_town() -> Study {
  riders = [
    rider("Ana", 0, 0, 60), rider("Ben", 6, 0, 30), rider("Cy", 9, 9, 0), rider("Dee", 0, 4, 300),
    rider("Eli", 8, 4, 10), rider("Fay", 2, 8, 0), rider("Gus", 0, 9, 120), rider("Hal", 12, 2, 0),
    rider("Ivy", 12, 8, 0), rider("Jo", 5, 6, 20),
  ]
  drivers = [
    driver("C1", 5, 0, 0), driver("C2", 1, 0, 0), driver("C3", 9, 8, 0), driver("C4", 7, 4, 0),
    driver("C5", 8, 9, 0), driver("C6", 1, 8, 0), driver("C7", 4, 9, 0), driver("C8", 12, 3, 150),
    driver("C9", 12, 5, 0), driver("C10", 11, 8, 0), driver("C11", 10, 6, 15),
  ]
  Study(
    City { riders: riders.list(), drivers: drivers.list() },
    plan_of([0, 1, 2, 3, 4, 5, none, 7, 9, none]),
    plan_of([1, 0, 2, none, 3, 6, 5, 8, 10, none]),
  )
}

// A town that's short of cars, where a chain that drops one rider often serves another. Each
// stranding chain drives less, and the riders who still have a car in it wait less.
//
//   Chain  Riders        Verdict                     Waiting   Empty driving
//   A      Abe, Bo       clear gain                  -360 s    -2400 m
//   B      Cal, Di       strands Cal, picks up Di    none      -1400 m
//   C      Ed, Flo, Gil  strands Ed, picks up Gil    none      -2000 m
//   D      Hope          picks up Hope               0 s       +600 m
//   E      Ida           strands Ida                 none      -1000 m
pub fn short_town() -> Study {
  riders = [
    rider("Abe", 0, 0, 0), rider("Bo", 8, 0, 0), rider("Cal", 0, 3, 200), rider("Di", 9, 3, 0),
    rider("Ed", 0, 6, 100), rider("Flo", 8, 6, 0), rider("Gil", 16, 6, 0), rider("Hope", 0, 9, 60),
    rider("Ida", 9, 9, 30),
  ]
  drivers = [
    driver("K1", 7, 0, 0), driver("K2", 1, 0, 0), driver("K3", 8, 3, 0), driver("K4", 7, 6, 0),
    driver("K5", 14, 6, 0), driver("K6", 3, 9, 0), driver("K7", 14, 9, 0),
  ]
  Study(
    City { riders: riders.list(), drivers: drivers.list() },
    plan_of([0, 1, 2, none, 3, 4, none, none, 6]),
    plan_of([1, 0, none, 2, none, 3, 4, 5, none]),
  )
}

// A town where one stranding chain delays its other rider, and another reaches its own sooner.
//
//   Chain  Riders    Verdict      Other riders' waiting   Empty driving
//   A      Ana       clear gain   -30 s                   -200 m
//   B      Ben, Cy   strands Ben  +600 s                  +3800 m
//   C      Dee, Eli  strands Dee  -120 s                  -1000 m
pub fn slow_town(has_chain_c: Bool = false, ben: Str = "Ben") -> Study {
  riders = [
    rider("Ana", 0, 0, 0),
    rider(ben, 20, 0, 0),
    rider("Cy", 40, 0, 0),
    rider("Dee", 78, 0, 0),
    rider("Eli", 80, 0, 0),
  ]
  drivers = [
    driver("C1", 2, 0, 0), driver("C2", 1, 0, 0), driver("C3", 20, 1, 0), driver("C4", 40, 1, 0),
    driver("C5", 79, 0, 0), driver("C6", 80, 5, 0),
  ]
  old_drivers: List<Size?> = [0, 2, 3, 4, 5]
  new_drivers: List<Size?> = [1, none, 2, none, 4]
  size = if has_chain_c { 5 } else { 3 }
  Study(
    City { riders: riders[..size], drivers: drivers[..size + 1] },
    plan_of(old_drivers[..size]),
    plan_of(new_drivers[..size]),
  )
}

// A town where some chains are paid for by one rider.
//
//   Chain  Riders    Waiting   Empty driving   Worst delay   New waits
//   A      Ana, Ben  -60 s     -400 m          Ana, 120 s    180 s, 120 s
//   B      Cy        -300 s    +600 m                        90 s
//   C      Dee       -180 s    +400 m                        60 s
//   D      Eli       -180 s    +400 m                        60 s
//   E      Fay       picks up  +1400 m                       810 s
//   F      Gus       strands   -2000 m         Gus
//   G      Hal       0 s       0 m                           30 s
//   H      Ivy       +30 s     -400 m          Ivy, 30 s     390 s
pub fn paying_town(ben: Str = "Ben") -> Study {
  riders = [
    rider("Ana", 0, 0, 0), rider(ben, 6, 0, 0), rider("Cy", 0, 20, 0), rider("Dee", 0, 30, 0),
    rider("Eli", 0, 40, 0), rider("Fay", 0, 50, 600), rider("Gus", 0, 60, 0),
    rider("Hal", 0, 70, 0), rider("Ivy", 0, 80, 300),
  ]
  drivers = [
    driver("C1", 2, 0, 0), driver("C2", 0, 6, 0), driver("C3", 16, 0, 0), driver("C4", 0, 20, 390),
    driver("C5", 3, 20, 0), driver("C6", 0, 30, 240), driver("C7", 2, 30, 0),
    driver("C8", 0, 40, 240), driver("C9", 2, 40, 0), driver("C10", 7, 50, 0),
    driver("C11", 10, 60, 0), driver("C12", 1, 70, 0), driver("C13", 0, 71, 0),
    driver("C14", 2, 80, 0), driver("C15", 0, 80, 90),
  ]
  Study(
    City { riders: riders.list(), drivers: drivers.list() },
    plan_of([0, 2, 3, 5, 7, none, 10, 11, 13]),
    plan_of([1, 0, 4, 6, 8, 9, none, 12, 14]),
  )
}

// A town whose averages have halves to round. Hal keeps his car and waits 130 s, and Ivy has none.
//
//   Chain  Riders    Old waits     New waits
//   A      Ana, Ben  61 s, 300 s   181 s, 120 s
//   B      Cy        390 s         90 s
//   C      Dee       60 s          150 s
//   D      Eli       no car        810 s
//   E      Fay, Gus  30 s, no car  120 s, 240 s
pub fn average_town() -> Study {
  riders = [
    rider("Ana", 0, 0, 1), rider("Ben", 6, 0, 0), rider("Cy", 0, 20, 0), rider("Dee", 0, 30, 0),
    rider("Eli", 0, 40, 600), rider("Fay", 0, 50, 0), rider("Gus", 5, 50, 120),
    rider("Hal", 0, 60, 100), rider("Ivy", 0, 70, 900),
  ]
  drivers = [
    driver("C1", 2, 0, 0), driver("C2", 0, 6, 0), driver("C3", 16, 0, 0), driver("C4", 0, 20, 390),
    driver("C5", 3, 20, 0), driver("C6", 2, 30, 0), driver("C7", 5, 30, 0), driver("C8", 7, 40, 0),
    driver("C9", 1, 50, 0), driver("C10", 0, 54, 0), driver("C11", 1, 60, 0),
  ]
  Study(
    City { riders: riders.list(), drivers: drivers.list() },
    plan_of([0, 2, 3, 5, none, 8, none, 10, none]),
    plan_of([1, 0, 4, 6, 7, 9, 8, 10, none]),
  )
}

// The same town and new plan, with an old plan that gives nobody a car.
pub fn unserved_town() -> Study {
  town = average_town()
  Study(town.city, Plan.empty(town.city.riders.size), town.untangled.plans.new_plan)
}

// As many riders as a sheet may have, who all trade drivers in loops of this size.
pub fn largest_city(loop_size: Int) -> Study { looped_city(500, loop_size) }

pub fn looped_city(size: Size, loop_size: Int) -> Study {
  city = City {
    riders: List.filled_by(size, n => rider("R{n}", n % 100, n / 100, 0)),
    drivers: List.filled_by(size, n => driver("D{n}", n % 100, 99 - n / 100, 0)),
  }

  in_order = List.filled_by(size, n => some(Size(n)))
  shifted = List.filled_by(size, n => some(Size(n - n % loop_size + (n + 1) % loop_size)))
  Study(city, plan_of(in_order), plan_of(shifted))
}

// Each of these chains saves waiting at a cost in driving.
pub fn costly_city(size: Size = 250) -> Study {
  city = City {
    riders: List.filled_by(size, n => rider("R{n + 1}", 0, 0, 0)),
    drivers: List.filled_by(size, n => driver("O{n + 1}", 0, 0, 3000 + 13 * (n + 1)))
      + List.filled_by(size, n => driver("N{n + 1}", (n + 1) % 100, 1, 0)),
  }

  old_drivers = List.filled_by(size, n => some(Size(n)))
  Study(city, plan_of(old_drivers), plan_of(List.filled_by(size, n => some(Size(n + size)))))
}

// One rider, who gets a nearer car.
pub fn monday() -> Study {
  city = City {
    riders: [rider("Ana", 0, 0, 0)],
    drivers: [driver("C1", 5, 0, 0), driver("C2", 1, 0, 0)],
  }

  Study(city, plan_of([some(0)]), plan_of([some(1)]))
}

// Nearly the most work that Best blend can have. Each of these loops of two saves a drive across
// the city for both riders, and every other driver could cross it for a rider who has no car.
pub fn hardest_city(loops: Int) -> Study {
  city = City {
    riders: List.filled_by(500, n => rider("R{n}", 99 * (n % 2), 99 * (n % 2), 0)),
    drivers: List.filled_by(500, n => {
      driver("D{n}", 99 - 99 * (n % 2), (99 - 99 * (n % 2) - n % 5).abs(), n * n % 7200)
    }),
  }

  pickups = 500 - 2 * loops
  old_drivers = List.filled_by(500, n => if n < pickups { none } else { some(Size(n)) })
  new_drivers = List.filled_by(500, n => some(Size(if n < pickups { n } else { n ^ 1 })))
  Study(city, plan_of(old_drivers), plan_of(new_drivers))
}

pub fn rider(name: Str, x: Street, y: Street, waited: Seconds) -> Rider {
  Rider { name, at: Corner { x, y }, waited }
}

pub fn driver(name: Str, x: Street, y: Street, free_in: Seconds) -> Driver {
  Driver { name, at: Corner { x, y }, free_in }
}
