// A chain as a row of stops that go driver, rider, driver and so on. A rider's new driver is just
// before them, and their old driver is just after.
import ./city { Corner }
import ./study { Study }

pub type Stop = rider(Size) | driver(Size)

// A loop ends with the driver that it began with.
pub fn stops_of(study: Study, chain: Size) -> List<Stop> {
  var stops = List<Stop>()
  for swap in study.swaps(chain) {
    if stops.is_empty() and swap.new_trip is some(trip) { stops.push(:driver(trip.driver)) }
    stops.push(:rider(swap.rider))
    if swap.old_trip is some(trip) { stops.push(:driver(trip.driver)) }
  }

  stops
}

pub fn is_loop(stops: [Stop]) -> Bool { stops.first() == stops.last() }

pub fn Stop.name(self, study: Study) -> Text {
  match self {
    :rider(rider) => study.rider_name(rider)
    :driver(driver) => study.driver_name(driver)
  }
}

pub fn Stop.corner(self, study: Study) -> Corner {
  match self {
    :rider(rider) => study.city.riders[rider].at
    :driver(driver) => study.city.drivers[driver].at
  }
}
