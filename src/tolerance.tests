import ./budget { Volume }

test "a tolerance is read, and shown with no trailing zeros" {
  (given, shown) = each(
    ("0", "0"),
    ("0.00", "0"),
    ("0.01", "0.01"),
    (".5", "0.5"),
    ("2.50", "2.5"),
    ("02", "2"),
    ("10", "10"),
    ("100", "100"),
    ("100.00", "100"),
  )
  expect Tolerance.read(given) is some(found) and "{found}" == shown
}

test "anything but a number from 0 to 100, with at most two places, is refused" {
  for wrong in ["100.01", "101", "9".repeat(30), "-1", "-0", "+2", "2.555", "2.500", "2%", "2,5"] {
    expect Tolerance.read(wrong) is none
  }

  for wrong in ["", ".", "1.2.", " 2", "1e1", "nan", "٢"] { expect Tolerance.read(wrong) is none }
}

test "every tolerance is read back from what it shows" {
  for hundredths in 0..=10_000 {
    tolerance = Tolerance { percent: Percent.units(hundredths) }
    expect Tolerance.read("{tolerance}") == tolerance
  }
}

fn may_lose(receives: Volume, loss: Volume, percent: Percent) -> Bool {
  stub = Stub { way: :loss, volume: loss }
  account = Account { inflow: receives, outflow: receives - loss, difference: stub }
  is_tolerated(stub, account, Tolerance { percent })
}

test "the limit is exact, however large the volumes" {
  expect may_lose(500, 10, 2) and not may_lose(500, 11, 2)
  expect may_lose(549, 10, 2) and not may_lose(549, 11, 2)

  most = Int.max_value()
  expect may_lose(most, most / 10_000, 0.01) and not may_lose(most, most / 10_000 + 1, 0.01)
  expect may_lose(most, most, 100) and not may_lose(most, most, 99.99)
  expect not may_lose(most, 1, 0)
}

test "only a gain or a loss is ever tolerated, and only if there's a tolerance" {
  (stub, account) =
    (Stub { way: each(balance.Way.all), volume: 1 }, Account { inflow: 9, outflow: 8 })
  expect is_tolerated(stub, account, Tolerance { percent: 100 }) == (stub.way is :gain | :loss)
  expect not is_tolerated(stub, account, none)
}
