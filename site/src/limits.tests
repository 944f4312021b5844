const all_set = Limits { delay: 119, wait: 180, driving: 600 }

test "an entry changes its own limit, and a blank takes it away" {
  expect all_set.with_entry(:delay, " 7200 ") == Limits { ..all_set, delay: 7200 }
  expect all_set.with_entry(:wait, "0") == Limits { ..all_set, wait: 0 }
  expect all_set.with_entry(:delay, "") == Limits { ..all_set, delay: none }
  expect all_set.with_entry(:wait, " ") == Limits { ..all_set, wait: none }
  expect all_set.with_entry(:driving, "") == Limits { ..all_set, driving: none }
  for (entry, meters) in [("0", 0), (".5", 500), ("12.3", 12_300), ("1000", 1_000_000)] {
    expect all_set.with_entry(:driving, entry) == Limits { ..all_set, driving: Meters(meters) }
  }
}

test "anything but a number in range is refused" {
  for entry in ["-1", "−1", "+1", "soon", "1e2", "1 2", "1,5", ".", "1.", "1.-", "9".repeat(18)] {
    expect Limit.all.all(limit => all_set.with_entry(limit, entry) is none)
  }

  for entry in ["1.5", "7201"] {
    expect all_set.with_entry(:delay, entry) is none and all_set.with_entry(:wait, entry) is none
  }

  for entry in ["0.25", "0.50", "1000.1", "1001", "1.2.3"] {
    expect all_set.with_entry(:driving, entry) is none
  }
}

test "every limit reads back as its field shows it" {
  for seconds in 0..=7200 {
    limits = Limits { delay: Seconds(seconds) }
    expect Limits {}.with_entry(:delay, limits.entry(:delay)) == limits
  }

  for tenths in 0..=10_000 {
    limits = Limits { driving: Meters(100 * tenths) }
    expect Limits {}.with_entry(:driving, limits.entry(:driving)) == limits
  }
}
