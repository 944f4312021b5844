import ./city { City }
import ./helpers { driver, paying_town, plan_of, rider, short_town }

test "each chain's worst delay leaves out whoever is newly served" {
  town = paying_town()
  expect town.chains().map(chain => Worst.of_chain(town, chain)) == [
    :delayed(0, 120), :nobody, :nobody, :nobody, :nobody, :stranded(6), :nobody, :delayed(8, 30),
  ]
}

test "a tie goes to the first in the city's order, and not in the chain's" {
  city = City {
    riders: [rider("Ana", 0, 0, 0), rider("Ben", 4, 0, 0)],
    drivers: [driver("C1", 0, 0, 0), driver("C2", 4, 0, 0), driver("C3", 8, 0, 0)],
  }

  town = Study(city, plan_of([0, 1]), plan_of([1, 2]))
  expect town.untangled.chains == [[1, 0]]
  expect Worst.of_chain(town, 0) == :delayed(0, 120)
  expect Worst.of_blend(town, [0]) == :delayed(0, 120)
}

test "a blend names the first of those whom it strands" {
  expect Worst.of_blend(short_town(), [2, 4]) == :stranded(4)
  expect Worst.of_blend(short_town(), [0, 3]) == :nobody
}
