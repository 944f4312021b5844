import ./helpers { driver, rider }

test "the longest wait chooses first, and nobody gets a driver from too far" {
  city = City {
    riders: [rider("Recent", 0, 0, 10), rider("Patient", 3, 0, 90), rider("Remote", 30, 30, 50)],
    drivers: [driver("Far", 9, 0, 0), driver("Near", 1, 0, 0), driver("Spare", 30, 17, 0)],
  }

  expect first_come(city).drivers == [0, 1, none]
}

// Tries every way to serve the riders from `rider` on.
fn least_cost(costs: [List<Int>], give_up: Int, rider: Size, taken: [Size]) -> Int {
  if rider == costs.size { return 0 }
  var least = give_up + least_cost(costs, give_up, rider + 1, taken)
  for driver, cost in costs[rider] {
    if taken.has(driver) { continue }
    least = min(least, cost + least_cost(costs, give_up, rider + 1, taken.list() + [driver]))
  }

  least
}

test "a batch costs no more than any other plan" (cells: [u8; 16], give_up: u8, riders: u8) {
  costs = List.filled_by(Int(riders % 5), row => cells[row * 4..row * 4 + 4].map(it => Int(it)))
  plan = batched(costs, Int(give_up))
  paid =
    positions(costs.size).sum(row => plan.drivers[row].map(it => costs[row][it]) else Int(give_up))
  expect paid == least_cost(costs, Int(give_up), 0, [])
}
