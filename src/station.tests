import ./balance
import ./network as networks
import ./parser

fn stations_of(text: Str) -> List<Station> {
  parsed = parser.parse(text)
  build(parsed, balance.accounts(parsed), 1, networks.build(parsed))
}

fn words(shown: Label) -> Text { shown.lines.map(line => line.text).join("|") }

test "a stub is stacked below the ribbons, and labels go where there's no water" {
  stations = stations_of("unit: GL\nsource: A\nriver: B\nfarm: C\nA -> B: 10\nB -> C: 7")
  expect stations.map(station => station.label_side) == [:left, :above, :right]
  expect stations[1].entering == [0, 2560, 2560] and stations[1].leaving == [0, 1792, 2560]
  expect stations.map(station => words(station.label)) == ["A|10 GL", "B|10 GL", "C|7 GL"]
  expect stations.map(station => words(station.stub_label)) == ["", "unaccounted|loss 3 GL", ""]
}

test "each loose end of a return flow names the place at the other" {
  stations = stations_of("river: A\ntown: B\nA -> B: 10\nB -> A: 4")
  expect stations[2..].map(station => words(station.label)) == ["back to A|4", "back from B|4"]
  expect words(stations[0].stub_label) == "unaccounted|gain 6"
}

test "used and supplied water is captioned plainly" {
  stations = stations_of("unit: ML\nsource: A\ntown: B\nA -> B: 600\nB -> A: 1")
  expect stations[..2].map(station => words(station.stub_label))
    == ["supplied 599 ML", "used 599 ML"]
}
