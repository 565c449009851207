import server/scenarios
import ./main { expect_report }
import ./samples { Sample, stub_volume }

test "a budget with nothing to remark on gives only its scale" with scenarios {
  expect_report("source: A\ntown: B\nA -> B: 5", "--scale 0.5", "Scale: 1 pixel = 0.5\n")
}

test "stubs are listed, and so are thin flows and thin stubs" with scenarios {
  text = """
    unit: ML
    source: A
    river: B
    river: C
    wetland: D
    A -> B: 9000
    B -> C: 8001
    B -> D: 0
    C -> D: 9001
    A -> D: 999
    """
  expected = """
    Scale: 1 pixel = 1,000 ML
    Unaccounted water:
      loss at B: 999 ML
      gain at C: 1,000 ML
    Too thin for this scale, and drawn dashed:
      B -> D: 0 ML
      A -> D: 999 ML
      loss at B: 999 ML

    """
  expect_report(text, "--scale 1000", expected)
}

test "what a town or a wetland uses isn't listed as unaccounted" with scenarios {
  text = """
    unit: ML
    source: Springs
    river: Weir
    town: Millbrook
    farm: Orchards
    wetland: Heron Marsh
    river: Lower reach
    outlet: Sea
    Springs -> Weir: 800
    Weir -> Millbrook: 100
    Millbrook -> Lower reach: 60
    Weir -> Orchards: 50
    Orchards -> Lower reach: 70
    Weir -> Heron Marsh: 300
    Heron Marsh -> Lower reach: 120
    Weir -> Lower reach: 350
    Lower reach -> Sea: 590
    """
  expected = """
    Scale: 1 pixel = 2 ML
    Unaccounted water:
      gain at Orchards: 20 ML
      loss at Lower reach: 10 ML

    """
  expect_report(text, "--scale 2", expected)
}

test "what a source supplies or an outlet keeps isn't unaccounted, but what a source keeps is"
    with scenarios {
  text = """
    unit: ML
    source: Hills
    river: Creek
    source: Aquifer
    source: Old bore
    farm: Vines
    outlet: Estuary
    wetland: Saltmarsh
    Hills -> Creek: 400
    Creek -> Aquifer: 1
    Aquifer -> Vines: 600
    Creek -> Old bore: 49
    Old bore -> Vines: 9
    Creek -> Estuary: 350
    Estuary -> Saltmarsh: 50
    """
  expected = """
    Scale: 1 pixel = 2 ML
    Unaccounted water:
      loss at Old bore: 40 ML
    Too thin for this scale, and drawn dashed:
      Creek -> Aquifer: 1 ML

    """
  expect_report(text, "--scale 2", expected)
}

test "thin stubs of all sorts follow the thin flows, in the order of their places" with scenarios {
  text = """
    unit: ML
    source: Hills
    town: Millbrook
    river: Weir
    source: Aquifer
    farm: Rice
    town: Camp
    wetland: Marsh
    outlet: Sea
    Hills -> Weir: 1003
    Weir -> Millbrook: 100
    Millbrook -> Sea: 98
    Weir -> Aquifer: 200
    Aquifer -> Rice: 204
    Weir -> Camp: 4
    Camp -> Sea: 0
    Weir -> Marsh: 96
    Marsh -> Sea: 91
    Weir -> Sea: 600
    """
  expected = """
    Scale: 1 pixel = 5 ML
    Unaccounted water:
      loss at Weir: 3 ML
    Too thin for this scale, and drawn dashed:
      Weir -> Camp: 4 ML
      Camp -> Sea: 0 ML
      use at Millbrook: 2 ML
      loss at Weir: 3 ML
      supply at Aquifer: 4 ML

    """
  expect_report(text, "--scale 5", expected)
}

test "only what storage leaves over is listed as unaccounted" with scenarios {
  text = """
    unit: ML
    source: Hills
    river: Road to Ruin Dam
    river: Pool
    wetland: Dry swamp
    farm: Vines
    outlet: Sea
    Hills -> Road to Ruin Dam: 380
    Road to Ruin Dam -> Pool: 350
    Pool -> Sea: 300
    storage: Road to Ruin Dam: 100 to 200
    storage: Pool: 80 to 20
    storage: Dry swamp: 25 to 0
    storage: Vines: 0 to 15
    """
  expected = """
    Scale: 1 pixel = 2 ML
    Unaccounted water:
      gain at Road to Ruin Dam: 70 ML
      loss at Pool: 110 ML
      gain at Vines: 15 ML

    """
  expect_report(text, "--scale 2", expected)
}

test "a dry year has every line of the shares, and its percents add up" with scenarios {
  text = """
    title: A dry year
    unit: GL
    source: Hills
    source: Aquifer
    river: Dam
    river: Weir
    river: Lakes
    town: Millbrook
    farm: Rice
    wetland: Marsh
    evaporation: Air
    outlet: Sea
    Hills -> Dam: 900
    Dam -> Weir: 1300
    Dam -> Air: 70
    Weir -> Millbrook: 100
    Millbrook -> Lakes: 60
    Weir -> Rice: 350
    Aquifer -> Rice: 150
    Weir -> Marsh: 300
    Weir -> Lakes: 520
    Lakes -> Air: 200
    Lakes -> Sea: 290
    storage: Dam: 1650 to 1220
    storage: Aquifer: 5000 to 4910
    storage: Marsh: 0 to 100
    storage: Lakes: 600 to 650
    storage: Weir: 40 to 40
    """
  expected = """
    Scale: 1 pixel = 4 GL
    Unaccounted water:
      gain at Dam: 40 GL
      loss at Weir: 30 GL
      loss at Lakes: 40 GL
    Water in: 1,520 GL
      sources: 960 GL (63.2%)
      from storage: 520 GL (34.2%)
      unaccounted gains: 40 GL (2.6%)
    Water out: 1,520 GL
      towns: 40 GL (2.6%)
      farms: 500 GL (32.9%)
      wetlands: 200 GL (13.1%)
      evaporation: 270 GL (17.8%)
      outlets: 290 GL (19.1%)
      to storage: 150 GL (9.9%)
      unaccounted losses: 70 GL (4.6%)

    """
  expect_report(text, "--scale 4 --shares", expected)
}

test "thin storage is listed before its place's other stub, and before the shares" with scenarios {
  text = """
    unit: ML
    source: Hills
    river: Dam
    wetland: Marsh
    town: Camp
    river: Pool
    outlet: Sea
    Hills -> Dam: 1000
    Dam -> Marsh: 6
    Dam -> Camp: 1
    Dam -> Pool: 998
    Pool -> Sea: 993
    storage: Pool: 10 to 15
    storage: Marsh: 7 to 11
    storage: Dam: 503 to 500
    """
  expected = """
    Scale: 1 pixel = 5 ML
    Unaccounted water:
      gain at Dam: 2 ML
    Too thin for this scale, and drawn dashed:
      Dam -> Camp: 1 ML
      from storage at Dam: 3 ML
      gain at Dam: 2 ML
      to storage at Marsh: 4 ML
      use at Marsh: 2 ML
    Water in: 1,005 ML
      sources: 1,000 ML (99.5%)
      from storage: 3 ML (0.3%)
      unaccounted gains: 2 ML (0.2%)
    Water out: 1,005 ML
      towns: 1 ML (0.1%)
      wetlands: 2 ML (0.2%)
      outlets: 993 ML (98.8%)
      to storage: 9 ML (0.9%)

    """
  expect_report(text, "--scale 5 --shares", expected)
}

test "huge shares are exact, and a tie goes to the earlier line" with scenarios {
  text = """
    source: Hills
    river: Weir
    outlet: Sea
    wetland: Marsh
    farm: Rice
    town: Ghost town
    Hills -> Weir: 1500000000000000000
    Weir -> Sea: 500000000000000000
    Weir -> Marsh: 500000000000000000
    Weir -> Rice: 700000000000000000
    Rice -> Weir: 200000000000000000
    storage: Weir: 9000000000000000000 to 9000000000000000000
    """
  expected = """
    Scale: 1 pixel = 5,000,000,000,000,000
    Water in: 1,500,000,000,000,000,000
      sources: 1,500,000,000,000,000,000 (100.0%)
    Water out: 1,500,000,000,000,000,000
      towns: 0 (0.0%)
      farms: 500,000,000,000,000,000 (33.4%)
      wetlands: 500,000,000,000,000,000 (33.3%)
      outlets: 500,000,000,000,000,000 (33.3%)

    """
  expect_report(text, "--scale 5000000000000000 --shares", expected)
}

test "if the total is 0, the shares have no percents" with scenarios {
  text = """
    unit: ML
    source: Hills
    river: Upper
    river: Lower
    wetland: Marsh
    Hills -> Upper: 0
    Upper -> Lower: 40
    Lower -> Upper: 40
    """
  expected = """
    Scale: 1 pixel = 0.1 ML
    Too thin for this scale, and drawn dashed:
      Hills -> Upper: 0 ML
    Water in: 0 ML
      sources: 0 ML
    Water out: 0 ML
      wetlands: 0 ML

    """
  expect_report(text, "--scale 0.1 --shares", expected)
}

test "a side with no lines still has its total" with scenarios {
  text = "river: A\nriver: B\nA -> B: 5\nB -> A: 5"
  expect_report(text, "--scale 1 --shares", "Scale: 1 pixel = 1\nWater in: 0\nWater out: 0\n")
}

// Returns the lines under one of a report's headings, or none if it doesn't have that heading.
fn lines_under(printed: Str, heading: Str) -> List<Text>? {
  lines = printed.lines()
  var found = List<Text>()
  for line in lines[(try lines.find(heading)) + 1..] {
    found.push(line.strip_prefix("  ") else break)
  }

  found
}

// Adds up the volumes in the lines that begin with a word.
fn total_of(lines: [Text], word: Str) -> Int {
  lines.filter(line => line.starts_with(word)).sum(line => {
    line.cut_last(' ').1?.replace(",", "").to_int() else panic("a line ends with a volume")
  })
}

test "every gain and loss counts once, as unaccounted or as within tolerance" (
  sample: Sample,
  tolerance: Tolerance,
) {
  given = sample.to_basin(1, each(none, some(tolerance)))
  (accounts, printed) = (given.accounts, Report.of(given).text())
  listed = lines_under(printed, "Unaccounted water:") else []
  left_over = [
    ("gains", accounts.sum(account => stub_volume(account, :gain)) - total_of(listed, "gain at ")),
    ("losses", accounts.sum(account => stub_volume(account, :loss)) - total_of(listed, "loss at ")),
  ].filter(((_, volume)) => volume != 0)

  expected = left_over.map(((title, volume)) => "{title}: {volume.with_commas()}")
  expect lines_under(printed, "Within tolerance:")
    == if expected.is_empty() { none } else { some(expected) }
}
