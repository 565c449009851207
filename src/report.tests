import ./balance
import ./parser

fn report_of(input: Str, scale: Scale) -> Text {
  parsed = parser.parse(input)
  text(parsed, balance.accounts(parsed), scale)
}

test "a budget with nothing to remark on gives only its scale" {
  expect report_of("source: A\ntown: B\nA -> B: 5", 0.5) == "Scale: 1 pixel = 0.5\n"
}

test "stubs are listed, and so are thin flows and thin stubs" {
  input = """
    unit: ML
    source: A
    river: B
    river: C
    wetland: D
    A -> B: 9000
    B -> C: 8001
    B -> D: 0
    C -> D: 9001
    A -> D: 999
    """
  expect report_of(input, 1000) == """
    Scale: 1 pixel = 1,000 ML
    Unaccounted water:
      loss at B: 999 ML
      gain at C: 1,000 ML
    Too thin for this scale, and drawn dashed:
      B -> D: 0 ML
      A -> D: 999 ML
      loss at B: 999 ML

    """
}

test "what a town or a wetland uses isn't listed as unaccounted" {
  input = """
    unit: ML
    source: Springs
    river: Weir
    town: Millbrook
    farm: Orchards
    wetland: Heron Marsh
    river: Lower reach
    outlet: Sea
    Springs -> Weir: 800
    Weir -> Millbrook: 100
    Millbrook -> Lower reach: 60
    Weir -> Orchards: 50
    Orchards -> Lower reach: 70
    Weir -> Heron Marsh: 300
    Heron Marsh -> Lower reach: 120
    Weir -> Lower reach: 350
    Lower reach -> Sea: 590
    """
  expect report_of(input, 2) == """
    Scale: 1 pixel = 2 ML
    Unaccounted water:
      gain at Orchards: 20 ML
      loss at Lower reach: 10 ML

    """
}

test "what a source supplies isn't unaccounted, but what it or an outlet keeps is" {
  input = """
    unit: ML
    source: Hills
    river: Creek
    source: Aquifer
    source: Old bore
    farm: Vines
    outlet: Estuary
    wetland: Saltmarsh
    Hills -> Creek: 400
    Creek -> Aquifer: 1
    Aquifer -> Vines: 600
    Creek -> Old bore: 49
    Old bore -> Vines: 9
    Creek -> Estuary: 350
    Estuary -> Saltmarsh: 50
    """
  expect report_of(input, 2) == """
    Scale: 1 pixel = 2 ML
    Unaccounted water:
      loss at Old bore: 40 ML
      loss at Estuary: 300 ML
    Too thin for this scale, and drawn dashed:
      Creek -> Aquifer: 1 ML

    """
}

test "thin stubs of all sorts follow the thin flows, in the order of their places" {
  input = """
    unit: ML
    source: Hills
    town: Millbrook
    river: Weir
    source: Aquifer
    farm: Rice
    town: Camp
    wetland: Marsh
    outlet: Sea
    Hills -> Weir: 1003
    Weir -> Millbrook: 100
    Millbrook -> Sea: 98
    Weir -> Aquifer: 200
    Aquifer -> Rice: 204
    Weir -> Camp: 4
    Camp -> Sea: 0
    Weir -> Marsh: 96
    Marsh -> Sea: 91
    Weir -> Sea: 600
    """
  expect report_of(input, 5) == """
    Scale: 1 pixel = 5 ML
    Unaccounted water:
      loss at Weir: 3 ML
    Too thin for this scale, and drawn dashed:
      Weir -> Camp: 4 ML
      Camp -> Sea: 0 ML
      use at Millbrook: 2 ML
      loss at Weir: 3 ML
      supply at Aquifer: 4 ML

    """
}

test "only what storage leaves over is listed as unaccounted" {
  input = """
    unit: ML
    source: Hills
    river: Road to Ruin Dam
    river: Pool
    wetland: Dry swamp
    farm: Vines
    outlet: Sea
    Hills -> Road to Ruin Dam: 380
    Road to Ruin Dam -> Pool: 350
    Pool -> Sea: 300
    storage: Road to Ruin Dam: 100 to 200
    storage: Pool: 80 to 20
    storage: Dry swamp: 25 to 0
    storage: Vines: 0 to 15
    """
  expect report_of(input, 2) == """
    Scale: 1 pixel = 2 ML
    Unaccounted water:
      gain at Road to Ruin Dam: 70 ML
      loss at Pool: 110 ML
      gain at Vines: 15 ML

    """
}
