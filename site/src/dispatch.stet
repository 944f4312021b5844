// The two dispatch methods that make the plans for an invented moment. The rest of the page knows
// nothing of them, and compares any two plans.
import ./city { City, blocks_between }
import ./plan { Plan }

const farthest_blocks = 11

// Whoever has waited longest gets the nearest driver who is left, if there's one within reach.
pub fn first_come(city: City) -> Plan {
  var plan = Plan.empty(city.riders.size)
  for rider in positions(city.riders.size).sorted_by(it => -city.riders[it].waited) {
    distances = city.drivers.map(driver => blocks_between(driver.at, city.riders[rider].at))
    free = positions(city.drivers.size).filter(driver => plan.rider_of(driver) is none)
    nearest = free.min_by(driver => distances[driver]) else break
    if distances[nearest] <= farthest_blocks { send(edit plan, rider, nearest) }
  }

  plan
}

// Matches everyone at once for the least total cost. `costs` has a row for each rider and a column
// for each driver, and leaving a rider without one costs `give_up`.
pub fn batched(costs: [List<Int>], give_up: Int) -> Plan {
  // Each rider gets a spare column that stands for going without.
  padded = costs.map(row => row + List.filled(costs.size, give_up))
  var plan = Plan.empty(costs.size)
  for column, holder in cheapest_matching(padded) {
    if holder is some(rider) and column < costs[rider].size { send(edit plan, rider, column) }
  }

  plan
}

fn send(edit plan: Plan, rider: Size, driver: Size) {
  plan.assign(rider, driver) catch _ { panic("a method only pairs those who are free") }
}

fn positions(count: Size) -> List<Size> { List.filled_by(count, at => Size(at)) }

// The cheapest known way to give a column to a row, and the column that this row gives up for it.
data Offer { cost: Int, vacates: Size? }

// Returns the row that holds each column. Rows are added one at a time, each by the cheapest series
// of displacements that ends at a free column. There can't be more rows than columns.
fn cheapest_matching(costs: [List<Int>]) -> List<Size?> {
  var holders = List<Size?>.filled(costs.first()?.size else 0, none)
  for row in 0..costs.size {
    offers = cheapest_offers(costs, holders, row)
    free = positions(holders.size).filter(column => holders[column] is none)
    var column = free.min_by(it => offers[it].cost) else panic("there's a column for every row")
    while offers[column].vacates is some(vacated) {
      holders[column] = holders[vacated]
      column = vacated
    }

    holders[column] = row
  }

  holders
}

// This is Bellman and Ford's search. It ends because the matching so far is the cheapest for its
// rows, so no loop of displacements can save anything.
fn cheapest_offers(costs: [List<Int>], holders: [Size?], newcomer: Size) -> List<Offer> {
  var offers = costs[newcomer].map(cost => Offer { cost, vacates: none }), is_settled = false
  while not is_settled {
    is_settled = true
    for held, holder in holders {
      row = holder else continue
      for column in 0..holders.size {
        cost = offers[held].cost - costs[row][held] + costs[row][column]
        if cost < offers[column].cost {
          offers[column] = Offer { cost, vacates: held }
          is_settled = false
        }
      }
    }
  }

  offers
}
