test "a name goes below its pin, unless another pin or name is there" {
  pins = [(100.0, 100.0), (100.0, 130.0), (130.0, 130.0)].map(((x, y)) => Pin {
    name: "Car 10",
    status: :busy,
    at: Point { x, y },
  })

  expect labels_for(pins, 1.0).map(label => label.at.text())
    == ["100.0 79.0", "100.0 151.0", "173.5 130.0"]
}
