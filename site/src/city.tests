test "a wait is the time so far, the driver's last drop-off and the drive along the streets" {
  rider = Rider { name: "Ana", at: Corner { x: 1, y: 6 }, waited: 45 }
  driver = Driver { name: "C1", at: Corner { x: 4, y: 2 }, free_in: 20 }
  expect empty_drive(rider, driver) == 1400
  expect wait(rider, driver) == 45 + 20 + 210
}
