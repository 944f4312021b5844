test "a driver can't be sent to two riders, nor a rider be given two drivers" {
  var plan = Plan.empty(3)
  plan.assign(2, 7)
  expect plan.assign(0, 7) fails Clash.driver_has(2)
  expect plan.assign(2, 5) fails Clash.rider_has(7)
  expect plan.drivers == [none, none, 7]
  expect plan.rider_of(7) == 2 and plan.rider_of(5) is none
}
