import ./parser

fn stubs(text: Str) -> List<(Int, Int)> {
  accounts(parser.parse(text)).map(account => (Int(account.gain), Int(account.loss)))
}

test "a reach gains or loses what its flows leave over" {
  start = "source: A\nriver: B\nfarm: C\nA -> B: 10\n"
  expect stubs(start + "B -> C: 10") == [(0, 0), (0, 0), (0, 0)]
  expect stubs(start + "B -> C: 7") == [(0, 0), (0, 3), (0, 0)]
  expect stubs(start + "B -> C: 14") == [(0, 0), (4, 0), (0, 0)]
  expect stubs(start) == [(0, 0), (0, 10), (0, 0)]
}

test "water can't rise at a town, or end at a source" {
  expect stubs("town: A\nsource: B\nA -> B: 5") == [(5, 0), (0, 5)]
}

test "a town that returns some of its water has to account for the rest" {
  expect stubs("source: A\ntown: B\noutlet: C\nA -> B: 100\nB -> C: 60")
    == [(0, 0), (0, 40), (0, 0)]
}
