import ./balance
import ./parser

fn report_of(input: Str, scale: Scale) -> Text {
  parsed = parser.parse(input)
  text(parsed, balance.accounts(parsed), scale)
}

test "a budget with nothing to remark on gives only its scale" {
  expect report_of("source: A\ntown: B\nA -> B: 5", 0.5) == "Scale: 1 pixel = 0.5\n"
}

test "stubs are listed, and so are thin flows and thin stubs" {
  input = """
    unit: ML
    source: A
    river: B
    river: C
    wetland: D
    A -> B: 9000
    B -> C: 8001
    B -> D: 0
    C -> D: 9001
    A -> D: 999
    """
  expect report_of(input, 1000) == """
    Scale: 1 pixel = 1,000 ML
    Unaccounted water:
      loss at B: 999 ML
      gain at C: 1,000 ML
    Too thin for this scale, and drawn dashed:
      B -> D: 0 ML
      A -> D: 999 ML
      loss at B: 999 ML

    """
}
