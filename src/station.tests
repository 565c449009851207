import ./label { Label }
import ./samples { basin_of, laid_out }
import ./tolerance { Tolerance }

fn stations_of(text: Str, tolerance: Tolerance? = none) -> List<Station> {
  given = basin_of(text, 1, tolerance)
  build(given, laid_out(given.budget))
}

fn words(shown: Label) -> Text { shown.lines.map(line => line.text).join("|") }

test "a stub is stacked below the ribbons, and labels go where there's no water" {
  stations = stations_of("unit: GL\nsource: A\nriver: B\nfarm: C\nA -> B: 10\nB -> C: 7")
  expect stations.map(station => station.labels.side) == [:left, :above, :right]
  expect stations[1].entering == [0, 2560, 2560, 2560]
  expect stations[1].leaving == [0, 1792, 1792, 2560]
  expect stations.map(station => words(station.labels.name)) == ["A|10 GL", "B|10 GL", "C|7 GL"]
  expect stations.map(station => words(station.labels.stubs)) == ["", "unaccounted|loss 3 GL", ""]
}

test "each loose end of a return flow names the place at the other" {
  stations = stations_of("river: A\ntown: B\nA -> B: 10\nB -> A: 4")
  expect stations[2..].map(station => words(station.labels.name))
    == ["back to A|4", "back from B|4"]
  expect words(stations[0].labels.stubs) == "unaccounted|gain 6"
}

test "used and supplied water is captioned plainly" {
  stations = stations_of("unit: ML\nsource: A\ntown: B\nA -> B: 600\nB -> A: 1")
  expect stations[..2].map(station => words(station.labels.stubs))
    == ["supplied 599 ML", "used 599 ML"]
}

test "discharged water is captioned plainly, on one line, whatever the tolerance" {
  text = "unit: GL\nsource: A\noutlet: B\nevaporation: C\nA -> B: 10000\nB -> C: 5"
  stations = stations_of(text, each(none, some(Tolerance { percent: 100 })))
  expect words(stations[1].labels.stubs) == "discharged 9,995 GL"
}

test "storage is stacked next to the flows, and captioned first" {
  stations = stations_of(
    "unit: GL\nsource: A\nriver: B\nwetland: C\nA -> B: 900\nB -> C: 2370\n"
      + "storage: B: 1650 to 220\nstorage: C: 0 to 100"
  )
  expect stations[1].entering.map(edge => edge / 256) == [0, 900, 2330, 2370]
  expect stations[2].leaving.map(edge => edge / 256) == [0, 100, 2370]
  expect stations.map(station => words(station.labels.name))
    == ["A|900 GL", "B|2,370 GL", "C|2,370 GL"]
  expect stations.map(station => words(station.labels.stubs))
    == ["", "from storage 1,430 GL|unaccounted|gain 40 GL", "to storage 100 GL|used 2,270 GL"]
}

test "only a gain or a loss that's within tolerance loses its caption" {
  text = "source: A\nriver: B\nriver: C\ntown: D\n"
    + "A -> B: 500\nB -> C: 489\nC -> D: 478\nD -> A: 477\nstorage: B: 0 to 1\n"
  expect stations_of(text, Tolerance { percent: 2 })[..4]
      .map(station => words(station.labels.stubs))
    == ["supplied 23", "to storage 1", "unaccounted|loss 11", "used 1"]
  expect stations_of(text, Tolerance { percent: 100 })[..4]
      .map(station => words(station.labels.stubs))
    == ["supplied 23", "to storage 1", "", "used 1"]
}
