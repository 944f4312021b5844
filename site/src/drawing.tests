import ./helpers { Wish, study_from }

fn is_at(route_end: Point, pin: Point) -> Bool {
  (route_end.x - pin.x).abs() < 3.0 and (route_end.y - pin.y).abs() < 3.0
}

test "everyone is drawn once, and the solid routes are the blend's" (
  wishes: List<Wish>,
  seed: u16,
  picks: u8,
) {
  study = study_from(wishes, seed)
  accepted = study.chains().filter(chain => ((picks >> (chain % 8)) & 1) == 1)
  drawing = Drawing.of(study, accepted)
  sketches = drawing.chains + [drawing.unchanged]
  pins = sketches.flat_map(sketch => sketch.pins)
  everyone = study.city.riders.map(it => it.name) + study.city.drivers.map(it => it.name)
  expect pins.map(pin => pin.name).sorted() == everyone.sorted()
  expect pins.all(pin => 0.0 < pin.at.x < geometry.width and 0.0 < pin.at.y < geometry.height)

  driven = sketches.flat_map(sketch => sketch.routes.filter(route => route.is_driven))
  blend = study.untangled.blend(accepted)
  expect driven.size == blend.drivers.count(driver => driver is not none)
  for rider, assigned in blend.drivers {
    driver = assigned else continue
    from = drawing.grid.point(study.city.drivers[driver].at)
    to = drawing.grid.point(study.city.riders[rider].at)
    expect driven.any(route => is_at(route.from, from) and is_at(route.to, to))
  }
}
