// The warnings about flow lines that repeat an earlier one.
import server/scenarios { CommandResult, read_file_bytes, run_command, write_file }
import ./main { expect_report, not_png, refusal, with_tool }

const pasted_twice = """
  unit: ML
  source: Hills
  river: Weir
  wetland: Marsh
  outlet: Sea
  Hills -> Weir: 1000
  Weir -> Marsh: 300
  Weir -> Sea: 700
  Hills -> Weir: 1000
  Weir -> Marsh: 300
  Weir -> Sea: 700
  """

fn repeat_warnings(pairs: [(Int, Int)]) -> Text {
  pairs
    .map(((line, first)) => "ribbons: line {line} repeats line {first}, and both are counted\n")
    .join("")
}

test "flows that are pasted twice are both counted, with a warning" with scenarios {
  warnings = repeat_warnings([(9, 6), (10, 7), (11, 8)])
  expect_report(pasted_twice, "", "Scale: 1 pixel = 5 ML\n", warnings)
}

test "a warning names the first line like it, and a flow of 0 gets none" with scenarios {
  text = """
    unit: ML
    source: Hills
    farm: Rice
    # monthly orders
    Hills -> Rice: 60
    Hills -> Rice: 0
    Hills -> Rice: 80
    Hills -> Rice: 60

    Hills -> Rice: 0
    Hills->Rice :  60
    """
  expect_report(text, "", "Scale: 1 pixel = 0.7 ML\n", repeat_warnings([(8, 5), (11, 5)]))
}

// With so few ends and volumes, a line is often like an earlier one in some ways, or in all.
type Few = Int where 0 <= it <= 2
data FlowLine { from: Few, goes_on: Bool, volume: Few, is_respelled: Bool, has_comment: Bool }

fn FlowLine.to(self) -> Int {
  (@from + if @goes_on { 1 } else { 2 }) % 3
}

test "just the lines that repeat a flow get warnings, which change nothing else" (
  first: FlowLine,
  rest: List<FlowLine>,
) with scenarios {
  var lines: List<Text> = ["river: Reach 0", "river: Reach 1", "river: Reach 2"]
  var sums = Map<(Int, Int), Int>(), earlier = List<(Int, (Int, Int, Int))>()
  var expected = List<(Int, Int)>()
  places = lines.join("\n")
  for flow in [first] + rest {
    if flow.has_comment { lines.push("# Reach 0 -> Reach 1: 1") }
    lines.push(
      if flow.is_respelled {
        "REACH  {flow.from}->reach {flow.to()} : 0{flow.volume}"
      } else {
        "Reach {flow.from} -> Reach {flow.to()}: {flow.volume}"
      }
    )

    said = (Int(flow.from), flow.to(), Int(flow.volume))
    if flow.volume > 0 and earlier.first_where(((_, other)) => other == said) is some(found) {
      expected.push((lines.size, found.0))
    }

    earlier.push((lines.size, said))
    sums.get_or_insert((flow.from, flow.to()), 0) += flow.volume
  }

  summed = sums.map(((from, to), volume) => "\nReach {from} -> Reach {to}: {volume}").join("")
  with_tool(() => {
    write_file("lines", lines.join("\n"))
    write_file("summed", places + summed)
    plain = run_command("summed summed.png --scale 1")
    expect plain.exit_code == 0 and plain.stderr == ""
    expect run_command("lines lines.png --scale 1")
      == CommandResult { ..plain, stderr: repeat_warnings(expected) }
    expect read_file_bytes("lines.png") == read_file_bytes("summed.png")
  })
}

test "a run that's refused gives no warning of repeats" with scenarios {
  with_tool(() => {
    write_file("twice", pasted_twice)
    write_file("typo.txt", pasted_twice + "\nWeir -> Mash: 1")
    write_file("flood", pasted_twice + "\nHills -> Sea: 8000")
    write_file("deluge", pasted_twice + "\nHills -> Sea: 8001")
    expect run_command("typo.txt out.png") == refusal(1, "line 12: no place is named \"Mash\"")
    expect run_command("twice creek") == not_png("creek")
    expect run_command("flood out.png --scale 0.01")
      == refusal(2, "the picture would be over a million pixels wide or tall")
    expect run_command("deluge out.png --scale 0.01")
      == refusal(2, "at that scale, a place would be over a million pixels thick")
  })
}
