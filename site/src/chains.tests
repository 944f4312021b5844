import ./helpers { Wish, plans_from, plans_of }

test "plans that agree have no chains" {
  expect untangle(plans_of([], [])).chains.is_empty()
  expect untangle(plans_of([1, none], [1, none])).chains.is_empty()
}

test "a chain is followed from its start, wherever in the list that is" {
  // Idle driver 9 takes rider 2, whose driver takes rider 0, whose driver takes rider 1.
  expect untangle(plans_of([0, 1, 2], [2, 0, 9])).chains == [[2, 0, 1]]
}

test "a loop, a stranding and an extra pickup are separate chains" {
  untangled = untangle(plans_of([0, 1, 2, 3, 4, none], [1, 0, 2, 4, none, 5]))
  expect untangled.chains == [[0, 1], [4, 3], [5]]
  expect untangled.blend([1]).drivers == [0, 1, 2, 4, none, none]
  expect untangled.blend([0, 2]).drivers == [1, 0, 2, 3, 4, 5]
}

test "accepting no chains gives the old plan, and accepting all gives the new" (
  wishes: List<Wish>,
) {
  untangled = untangle(plans_from(wishes))
  expect untangled.blend([]) == untangled.plans.old_plan
  expect untangled.blend(List.filled_by(untangled.chains.size, n => Size(n)))
    == untangled.plans.new_plan
}
