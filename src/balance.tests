import ./parser
import ./samples { stub_volume }

fn stubs(text: Str) -> List<(Int, Int)> {
  accounts(parser.parse(text))
    .map(account => (stub_volume(account, :gain), stub_volume(account, :loss)))
}

test "a reach gains or loses what its flows leave over" {
  start = "source: A\nriver: B\nfarm: C\nA -> B: 10\n"
  expect stubs(start + "B -> C: 10") == [(0, 0), (0, 0), (0, 0)]
  expect stubs(start + "B -> C: 7") == [(0, 0), (0, 3), (0, 0)]
  expect stubs(start + "B -> C: 14") == [(0, 0), (4, 0), (0, 0)]
  expect stubs(start) == [(0, 0), (0, 10), (0, 0)]
}

test "water can't rise at a town, or end at a source" {
  expect stubs("town: A\nsource: B\nA -> B: 5") == [(5, 0), (0, 5)]
}

fn account_of(kind: Str, inflow: Int, outflow: Int, storage: Str = "") -> Account {
  text = "source: A\n{kind}: B\noutlet: C\nA -> B: {inflow}\nB -> C: {outflow}\n{storage}"
  accounts(parser.parse(text))[1]
}

fn settled(inflow: Volume, outflow: Volume, way: Way, volume: Volume) -> Account {
  Account { inflow, outflow, difference: Stub { way, volume } }
}

test "a town, a farm or a wetland that returns some of its water has used the rest" {
  kind = each("town", "farm", "wetland")
  expect account_of(kind, 100, 60) == settled(100, 60, :used, 40)
  expect account_of(kind, 100, 0) == Account { inflow: 100, outflow: 0 }
  expect account_of(kind, 50, 70) == settled(50, 70, :gain, 20)
}

test "a source that's recharged with some of its water has supplied the rest" {
  expect account_of("source", 1, 600) == settled(1, 600, :supplied, 599)
  expect account_of("source", 0, 600) == Account { inflow: 0, outflow: 600 }
  expect account_of("source", 49, 9) == settled(49, 9, :loss, 40)
}

test "an outlet that passes on some of its water has discharged the rest" {
  expect account_of("outlet", 100, 60) == settled(100, 60, :discharged, 40)
  expect account_of("outlet", 100, 0) == Account { inflow: 100, outflow: 0 }
  expect account_of("outlet", 50, 70) == settled(50, 70, :gain, 20)
}

test "any other place that passes water on has to account for all of it" {
  kind = each("river", "evaporation")
  expect account_of(kind, 100, 60) == settled(100, 60, :loss, 40)
  expect account_of(kind, 50, 70) == settled(50, 70, :gain, 20)
}

fn stubs_with(kind: Str, inflow: Int, outflow: Int, levels: Str) -> Text {
  account = account_of(kind, inflow, outflow, "storage: B: {levels}")
  account.stubs().map(stub => "{stub.way.verb} {stub.volume}").join(", ")
}

test "a fall in storage is water received, and a rise is water passed on" {
  expect stubs_with("river", 700, 1000, "9000 to 8700") == "from storage 300"
  expect stubs_with("river", 900, 1370, "1650 to 1220") == "from storage 430, gain 40"
  expect stubs_with("river", 350, 300, "80 to 20") == "from storage 60, loss 110"
  expect stubs_with("river", 380, 350, "100 to 200") == "to storage 100, gain 70"
  expect stubs_with("river", 10, 10, "40 to 40") == ""
  expect stubs_with("wetland", 300, 0, "0 to 100") == "to storage 100, used 200"
  expect stubs_with("farm", 0, 0, "0 to 15") == "to storage 15, gain 15"
  expect stubs_with("source", 0, 150, "5000 to 4910") == "from storage 90, supplied 60"
  expect stubs_with("source", 0, 150, "200 to 0") == "from storage 200, loss 50"
}

test "storage alone doesn't make a junction of a place that only takes or only gives" {
  expect stubs_with("wetland", 10, 0, "25 to 0") == "from storage 25"
  expect stubs_with("source", 0, 10, "0 to 25") == "to storage 25"
}
