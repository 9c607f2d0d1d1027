test "an outage covers its first tick and not its last, on its own node" {
  var power = Power([Outage { node: 1, from: 2, until: 4 }], 0, 1)
  for now in 0..1000 {
    expect power.is_supplied(0, now) and power.is_supplied(1, now) == (now is not (2 | 3))
  }
}

test "random cuts happen, and each lasts a while" (seed: u64) {
  var power = Power([], 20, seed), cuts = 0, off_for = 0
  for now in 0..5000 {
    if not power.is_supplied(0, now) {
      off_for += 1
    } else if off_for > 0 {
      expect off_for >= 5
      cuts += 1
      off_for = 0
    }
  }

  expect cuts > 0
}
