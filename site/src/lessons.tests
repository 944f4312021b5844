import ./city { City, Street }
import ./helpers { driver, plan_of, rider, small_town }
import ./invent

fn lessons_of(study: Study) -> List<(Size, Lesson)> {
  suggestions(study).map(example => (example.chain, example.lesson))
}

test "the small town's lessons" {
  expect lessons_of(small_town())
    == [(0, :biggest_saving), (1, :false_economy), (2, :one_more), (4, :step_back)]
}

test "the longest chain, and one whose saving hides a delay, are each worth a look" {
  riders = [3, 0, 20, 30, 40, 60].map(x => rider("R{x}", Street(x), 0, 0))
  drivers = [2, 6, 20, 30, 40, 99, 60].map(x => driver("D{x}", Street(x), 0, 0))
  study = Study(City { riders, drivers }, plan_of([0, 1, 2, 3, 4, 5]), plan_of([1, 0, 3, 4, 2, 6]))
  expect lessons_of(study) == [(2, :biggest_saving), (1, :longest_ripple), (0, :hidden_cost)]
}

test "a chain in which three riders wait longer isn't said to have one who pays for the rest" {
  stadium = invent.invent(:stadium, invent.Setting.stadium.seed)
  expect stadium.swaps(1).filter_map(swap => swap.wait_change()) == [210, -255, 255, -310, 40]
  expect headings(stadium)[1].title != "One rider pays for the rest"
}
