import ./city { City, Street }
import ./helpers { driver, plan_of, rider, small_town }

fn lessons_of(study: Study) -> List<(Size, Lesson)> {
  suggestions(study).map(example => (example.chain, example.lesson))
}

test "the small town's lessons" {
  expect lessons_of(small_town())
    == [(0, :biggest_saving), (1, :false_economy), (2, :one_more), (4, :step_back)]
}

test "the longest chain, and one whose saving hides a delay, are each worth a look" {
  riders = [3, 0, 20, 30, 40, 60].map(x => rider("R{x}", Street(x), 0, 0))
  drivers = [2, 6, 20, 30, 40, 99, 60].map(x => driver("D{x}", Street(x), 0, 0))
  study = Study(City { riders, drivers }, plan_of([0, 1, 2, 3, 4, 5]), plan_of([1, 0, 3, 4, 2, 6]))
  expect lessons_of(study) == [(2, :biggest_saving), (1, :longest_ripple), (0, :hidden_cost)]
}
