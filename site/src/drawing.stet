// Works out what the map shows for a blend: a pin for each rider and driver, and their routes.
import ./geometry { Grid, Point, bent_path }
import ./plan { Plan }
import ./strand { Stop, is_loop, stops_of }
import ./study { Study }

// A rider is `stranded` only if the old plan has a driver for them, and is otherwise `unserved`.
pub type Status = served | stranded | unserved | busy | idle

pub data Pin { name: Text, status: Status, at: Point }

pub fn Pin.is_rider(self) -> Bool { @status is not :busy | :idle }

// Which plan has a route.
pub type Side = old_plan | new_plan | both

pub data Route { side: Side, is_driven: Bool, from: Point, bend: Point, to: Point }

pub fn Route.path(self) -> Text { bent_path(@from, @bend, @to) }

pub data Sketch { pins: List<Pin> = [], routes: List<Route> = [] }

pub data Drawing { grid: Grid, unchanged: Sketch, chains: List<Sketch> }

pub fn Drawing.of(study: Study, accepted: [Size]) -> Drawing {
  grid = Grid.around(study.city.riders.map(it => it.at) + study.city.drivers.map(it => it.at))
  blend = study.untangled.blend(accepted)
  Drawing {
    grid,
    unchanged: sketch_unchanged(study, grid),
    chains: study.chains().map(chain => sketch_chain(study, chain, blend, grid)),
  }
}

pub fn sketch_chain(study: Study, chain: Size, blend: Plan, grid: Grid) -> Sketch {
  stops = stops_of(study, chain)
  pins = stops.map(stop => pin_for(stop, study, blend, grid))
  var routes = List<Route>()
  for at in 1..stops.size {
    (earlier, later) = (pins[at - 1].at, pins[at].at)
    routes.push(match (stops[at - 1], stops[at]) {
      (:driver(driver), :rider(rider)) =>
        route(:new_plan, blend.drivers[rider] == driver, earlier, later)
      (:rider(rider), :driver(driver)) =>
        route(:old_plan, blend.drivers[rider] == driver, later, earlier)
      else => panic("drivers and riders take turns")
    })
  }

  Sketch { pins: pins[..pins.size - Int(is_loop(stops))], routes }
}

fn sketch_unchanged(study: Study, grid: Grid) -> Sketch {
  plans = study.untangled.plans
  var sketch = Sketch {}
  for driver in 0..study.city.drivers.size {
    rider = plans.old_plan.rider_of(driver)
    if rider != plans.new_plan.rider_of(driver) { continue }
    pin = pin_for(:driver(driver), study, plans.old_plan, grid)
    if rider is some(served) {
      sketch.routes.push(route(:both, true, pin.at, grid.point(study.city.riders[served].at)))
    }

    sketch.pins.push(pin)
  }

  for rider in 0..plans.rider_count() {
    if not plans.differ_on(rider) {
      sketch.pins.push(pin_for(:rider(rider), study, plans.old_plan, grid))
    }
  }

  sketch
}

fn pin_for(stop: Stop, study: Study, blend: Plan, grid: Grid) -> Pin {
  status: Status = match stop {
    :driver(driver) => if blend.rider_of(driver) is none { :idle } else { :busy }
    :rider(rider) if blend.drivers[rider] is not none => :served
    :rider(rider) if study.untangled.plans.old_driver(rider) is not none => :stranded
    :rider(_) => :unserved
  }

  Pin { name: stop.name(study), status, at: grid.point(stop.corner(study)) }
}

// The two plans' routes keep to opposite sides of a street, so that neither hides the other.
fn route(side: Side, is_driven: Bool, driver: Point, rider: Point) -> Route {
  lane = match side {
    :old_plan => -2.5
    :new_plan => 2.5
    :both => 0.0
  }

  (from, to) = (driver.moved(lane, lane), rider.moved(lane, lane))
  Route { side, is_driven, from, bend: Point { x: to.x, y: from.y }, to }
}
