// Ways to make plans for tests.
import ./chains { Plans }
import ./plan { Plan }

// There are few drivers, so that generated plans often want the same one.
pub type FewDrivers = Size where it < 8
pub data Wish { old_driver: FewDrivers?, new_driver: FewDrivers? }

// A rider whose driver is already taken goes without.
pub fn plan_of(drivers: [Size?]) -> Plan {
  var plan = Plan.empty(drivers.size)
  for rider, wanted in drivers {
    if wanted is some(driver) and plan.rider_of(driver) is none {
      plan.assign(rider, driver) catch _ { panic("both are free") }
    }
  }

  plan
}

pub fn plans_of(old_drivers: [Size?], new_drivers: [Size?]) -> Plans {
  Plans { old_plan: plan_of(old_drivers), new_plan: plan_of(new_drivers) }
}

pub fn plans_from(wishes: [Wish]) -> Plans {
  plans_of(wishes.map(wish => wish.old_driver), wishes.map(wish => wish.new_driver))
}
