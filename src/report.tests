import server/scenarios
import ./main { expect_report }

test "a budget with nothing to remark on gives only its scale" with scenarios {
  expect_report("source: A\ntown: B\nA -> B: 5", "--scale 0.5", "Scale: 1 pixel = 0.5\n")
}

test "stubs are listed, and so are thin flows and thin stubs" with scenarios {
  text = """
    unit: ML
    source: A
    river: B
    river: C
    wetland: D
    A -> B: 9000
    B -> C: 8001
    B -> D: 0
    C -> D: 9001
    A -> D: 999
    """
  expected = """
    Scale: 1 pixel = 1,000 ML
    Unaccounted water:
      loss at B: 999 ML
      gain at C: 1,000 ML
    Too thin for this scale, and drawn dashed:
      B -> D: 0 ML
      A -> D: 999 ML
      loss at B: 999 ML

    """
  expect_report(text, "--scale 1000", expected)
}

test "what a town or a wetland uses isn't listed as unaccounted" with scenarios {
  text = """
    unit: ML
    source: Springs
    river: Weir
    town: Millbrook
    farm: Orchards
    wetland: Heron Marsh
    river: Lower reach
    outlet: Sea
    Springs -> Weir: 800
    Weir -> Millbrook: 100
    Millbrook -> Lower reach: 60
    Weir -> Orchards: 50
    Orchards -> Lower reach: 70
    Weir -> Heron Marsh: 300
    Heron Marsh -> Lower reach: 120
    Weir -> Lower reach: 350
    Lower reach -> Sea: 590
    """
  expected = """
    Scale: 1 pixel = 2 ML
    Unaccounted water:
      gain at Orchards: 20 ML
      loss at Lower reach: 10 ML

    """
  expect_report(text, "--scale 2", expected)
}

test "what a source supplies or an outlet keeps isn't unaccounted, but what a source keeps is"
    with scenarios {
  text = """
    unit: ML
    source: Hills
    river: Creek
    source: Aquifer
    source: Old bore
    farm: Vines
    outlet: Estuary
    wetland: Saltmarsh
    Hills -> Creek: 400
    Creek -> Aquifer: 1
    Aquifer -> Vines: 600
    Creek -> Old bore: 49
    Old bore -> Vines: 9
    Creek -> Estuary: 350
    Estuary -> Saltmarsh: 50
    """
  expected = """
    Scale: 1 pixel = 2 ML
    Unaccounted water:
      loss at Old bore: 40 ML
    Too thin for this scale, and drawn dashed:
      Creek -> Aquifer: 1 ML

    """
  expect_report(text, "--scale 2", expected)
}

test "thin stubs of all sorts follow the thin flows, in the order of their places" with scenarios {
  text = """
    unit: ML
    source: Hills
    town: Millbrook
    river: Weir
    source: Aquifer
    farm: Rice
    town: Camp
    wetland: Marsh
    outlet: Sea
    Hills -> Weir: 1003
    Weir -> Millbrook: 100
    Millbrook -> Sea: 98
    Weir -> Aquifer: 200
    Aquifer -> Rice: 204
    Weir -> Camp: 4
    Camp -> Sea: 0
    Weir -> Marsh: 96
    Marsh -> Sea: 91
    Weir -> Sea: 600
    """
  expected = """
    Scale: 1 pixel = 5 ML
    Unaccounted water:
      loss at Weir: 3 ML
    Too thin for this scale, and drawn dashed:
      Weir -> Camp: 4 ML
      Camp -> Sea: 0 ML
      use at Millbrook: 2 ML
      loss at Weir: 3 ML
      supply at Aquifer: 4 ML

    """
  expect_report(text, "--scale 5", expected)
}

test "only what storage leaves over is listed as unaccounted" with scenarios {
  text = """
    unit: ML
    source: Hills
    river: Road to Ruin Dam
    river: Pool
    wetland: Dry swamp
    farm: Vines
    outlet: Sea
    Hills -> Road to Ruin Dam: 380
    Road to Ruin Dam -> Pool: 350
    Pool -> Sea: 300
    storage: Road to Ruin Dam: 100 to 200
    storage: Pool: 80 to 20
    storage: Dry swamp: 25 to 0
    storage: Vines: 0 to 15
    """
  expected = """
    Scale: 1 pixel = 2 ML
    Unaccounted water:
      gain at Road to Ruin Dam: 70 ML
      loss at Pool: 110 ML
      gain at Vines: 15 ML

    """
  expect_report(text, "--scale 2", expected)
}

test "thin storage is listed before its place's other stub, and before the shares" with scenarios {
  text = """
    unit: ML
    source: Hills
    river: Dam
    wetland: Marsh
    town: Camp
    river: Pool
    outlet: Sea
    Hills -> Dam: 1000
    Dam -> Marsh: 6
    Dam -> Camp: 1
    Dam -> Pool: 998
    Pool -> Sea: 993
    storage: Pool: 10 to 15
    storage: Marsh: 7 to 11
    storage: Dam: 503 to 500
    """
  expected = """
    Scale: 1 pixel = 5 ML
    Unaccounted water:
      gain at Dam: 2 ML
    Too thin for this scale, and drawn dashed:
      Dam -> Camp: 1 ML
      from storage at Dam: 3 ML
      gain at Dam: 2 ML
      to storage at Marsh: 4 ML
      use at Marsh: 2 ML
    Water in: 1,005 ML
      sources: 1,000 ML (99.5%)
      from storage: 3 ML (0.3%)
      unaccounted gains: 2 ML (0.2%)
    Water out: 1,005 ML
      towns: 1 ML (0.1%)
      wetlands: 2 ML (0.2%)
      outlets: 993 ML (98.8%)
      to storage: 9 ML (0.9%)

    """
  expect_report(text, "--scale 5 --shares", expected)
}

test "a thin discharge is listed, an outlet can gain, and an evaporation can lose" with scenarios {
  text = """
    unit: ML
    source: Hills
    outlet: Mouth
    outlet: Drain
    evaporation: Air
    wetland: Saltmarsh
    Hills -> Mouth: 500
    Mouth -> Saltmarsh: 498
    Hills -> Drain: 100
    Drain -> Saltmarsh: 130
    Hills -> Air: 200
    Air -> Saltmarsh: 20
    """
  expected = """
    Scale: 1 pixel = 5 ML
    Tolerance: 1%
    Unaccounted water:
      gain at Drain: 30 ML
      loss at Air: 180 ML
    Too thin for this scale, and drawn dashed:
      discharge at Mouth: 2 ML
    Water in: 830 ML
      sources: 800 ML (96.4%)
      unaccounted gains: 30 ML (3.6%)
    Water out: 830 ML
      wetlands: 648 ML (78.1%)
      evaporation: 0 ML (0.0%)
      outlets: 2 ML (0.2%)
      unaccounted losses: 180 ML (21.7%)

    """
  expect_report(text, "--scale 5 --tolerance 1 --shares", expected)
}

test "every sort of stub can be too thin, and each counts in the shares" with scenarios {
  text = """
    unit: ML
    source: Hills
    source: Bore
    river: Dam
    river: Pool
    town: Mill
    outlet: Mouth
    wetland: Marsh
    storage: Dam: 103 to 100
    storage: Pool: 10 to 14
    Hills -> Dam: 1000
    Dam -> Bore: 100
    Bore -> Pool: 106
    Dam -> Mill: 200
    Mill -> Pool: 193
    Dam -> Pool: 705
    Pool -> Mouth: 991
    Mouth -> Marsh: 983
    """
  expected = """
    Scale: 1 pixel = 10 ML
    Tolerance: 0.5%
    Unaccounted water:
      loss at Pool: 9 ML
    Within tolerance:
      gains: 2 ML
    Too thin for this scale, and drawn dashed:
      supply at Bore: 6 ML
      from storage at Dam: 3 ML
      gain at Dam: 2 ML
      to storage at Pool: 4 ML
      loss at Pool: 9 ML
      use at Mill: 7 ML
      discharge at Mouth: 8 ML
    Water in: 1,011 ML
      sources: 1,006 ML (99.5%)
      from storage: 3 ML (0.3%)
      unaccounted gains: 2 ML (0.2%)
    Water out: 1,011 ML
      towns: 7 ML (0.7%)
      wetlands: 983 ML (97.2%)
      outlets: 8 ML (0.8%)
      to storage: 4 ML (0.4%)
      unaccounted losses: 9 ML (0.9%)

    """
  expect_report(text, "--scale 10 --tolerance 0.5 --shares", expected)
}
