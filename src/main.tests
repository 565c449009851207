// These tests run the real main on a simulated machine.
import file_details
import system { FakeDisk }
import server/scenarios { CommandResult, read_file, read_file_bytes, run_command, write_file }
import ./samples

const creek = "unit: ML\nsource: Spring\ntown: Mill\nSpring -> Mill: 1200\n"
const png_start: [u8; 8] = [137, 80, 78, 71, 13, 10, 26, 10]

fn with_tool(commands: fn()) {
  files: [(Str, [u8])] = [("creek", creek), ("typo", "source: Spring\nSpring -> Mil: 1\n")]
  scenarios.run(main, autostart: false, files: files, commands)
}

fn refusal(exit_code: Int, message: Str) -> CommandResult {
  CommandResult { exit_code, stderr: "ribbons: {message}\n" }
}

// Runs the command on a budget, and expects just this report and these warnings.
pub fn expect_report(text: Str, options: Str, expected: Str, warnings: Str = "") {
  with_tool(() => {
    write_file("b.txt", text)
    expect run_command("b.txt b.png {options}")
      == CommandResult { stdout: expected, stderr: warnings }
  })
}

test "a budget becomes a picture and a report" with scenarios {
  with_tool(() => {
    expect run_command("creek out.png") == CommandResult { stdout: "Scale: 1 pixel = 3 ML\n" }
    expect read_file_bytes("out.png") is some(picture) and picture[1..4] == "PNG".bytes
  })
}

test "the file has the page for the whole budget, at the chosen scale" with scenarios {
  text = "title: Dry\nriver: Pool\n{creek}Spring -> Pool: 7"
  (has_shares, tolerance) = (each(false, true), each(none, some(Tolerance { percent: 100 })))
  given = samples.basin_of(text, 40, tolerance)
  drawn = page.compose(Report.of(given, has_shares), samples.outline_of(given.budget))
  var expected = List<u8>()
  png.write(
    drawn.width,
    drawn.height,
    (top, rows) => drawn.paint(top, rows).into_pixels(),
    bytes => expected.extend(bytes),
  )

  with_tool(() => {
    write_file("dry", text)
    expect run_command(
      "dry out.png --scale 40"
        + (if has_shares { " --shares" } else { "" })
        + (if tolerance is none { "" } else { " --tolerance 100" })
    ).exit_code == 0
    expect read_file_bytes("out.png") == expected
  })
}

test "a chosen scale decides what's too thin" with scenarios {
  expected = """
    Scale: 1 pixel = 1,200.01 ML
    Too thin for this scale, and drawn dashed:
      Spring -> Mill: 1,200 ML

    """
  expect_report(creek, "--scale 1200", "Scale: 1 pixel = 1,200 ML\n")
  expect_report(creek, "--scale 1200.01", expected)
}

test "the shares end the report, and count water from storage" with scenarios {
  text = """
    unit: GL
    storage: hume  DAM: 9000 to 8700
    source: Hills
    river: Hume Dam
    farm: Rice
    outlet: Sea
    Hills -> Hume Dam: 700
    Hume Dam -> Rice: 400
    Hume Dam -> Sea: 600
    """
  expected = """
    Scale: 1 pixel = 3 GL
    Water in: 1,000 GL
      sources: 700 GL (70.0%)
      from storage: 300 GL (30.0%)
    Water out: 1,000 GL
      farms: 400 GL (40.0%)
      outlets: 600 GL (60.0%)

    """
  expect_report(text, "", "Scale: 1 pixel = 3 GL\n")
  expect_report(text, "--shares", expected)
}

test "a mistake in a storage line is refused, and no shares are printed" with scenarios {
  with_tool(() => {
    write_file(
      "twice",
      "source: Hills\nriver: Dam\nstorage: Dam: 10 to 20\nHills -> Dam: 10\n"
        + "storage: DAM: 20 to 30\n",
    )
    write_file("sea", "source: Hills\nstorage: Sea: 10 to 20\noutlet: Sea\nHills -> Sea: 10\n")
    expect run_command("twice out.png --shares")
      == refusal(1, "line 5: the storage at \"DAM\" is given twice")
    expect run_command("sea out.png --shares") == refusal(1, "line 2: an outlet can't have storage")
    expect read_file_bytes("out.png") is none
  })
}

test "the scale goes by a change in storage, and not by what's held" with scenarios {
  with_tool(() => {
    write_file("dam", creek + "storage: Mill: 9000000 to 8990000")
    expect run_command("dam out.png") == CommandResult { stdout: "Scale: 1 pixel = 30 ML\n" }
    expect run_command("dam out.png --scale 0.01")
      == refusal(2, "at that scale, a place would be over a million pixels thick")
  })
}

test "a scale that can't be drawn is refused" with scenarios {
  with_tool(() => {
    write_file("flood", creek + "Spring -> Mill: 8801")
    expect run_command("flood out.png --scale 0.01")
      == refusal(2, "at that scale, a place would be over a million pixels thick")
    for wrong in ["0", "-1", "0.001", "x"] {
      expect run_command("creek out.png --scale={wrong}").exit_code == 2
    }

    expect read_file_bytes("out.png") is none
  })
}

test "a picture that's too tall to open is refused, though each place would fit" with scenarios {
  with_tool(() => {
    write_file("twins", "source: A\nsource: B\ntown: C\ntown: D\nA -> C: 6000\nB -> D: 6000")
    write_file("out.png", png_start)
    expect run_command("twins out.png --scale 0.01")
      == refusal(2, "the picture would be over a million pixels wide or tall")
    expect read_file_bytes("out.png") is some(kept) and kept == png_start
  })
}

test "a run that's refused harms no file" with scenarios {
  with_tool(() => {
    expect run_command("typo creek") == refusal(1, "line 2: no place is named \"Mil\"")
    expect run_command("x creek") == refusal(2, "\"x\": no such file or folder")
    expect run_command("creek ./creek") == refusal(2, "the picture would overwrite the budget")
    expect read_file("creek") == creek

    write_file("out.png", png_start)
    expect run_command("typo out.png").exit_code == 1 and run_command("x out.png").exit_code == 2
    expect read_file_bytes("out.png") is some(kept) and kept == png_start
  })
}

test "a name that the font can't spell gets a warning" with scenarios {
  warning = "ribbons: the font lacks characters in \"洞庭湖\", so they're drawn as boxes\n"
  expect_report(creek + "wetland: 洞庭湖", "", "Scale: 1 pixel = 3 ML\n", warning)
  text = "unit: GL\nsource: Hills\nwetland: 洞庭湖\nHills -> 洞庭湖: 1200\n"
  expect_report(text, "", "Scale: 1 pixel = 3 GL\n", warning)
}

fn year(given: Int, passed_on: Int) -> Text {
  "unit: ML\nsource: Springs\nriver: Weir\noutlet: Sea\n"
    + "Springs -> Weir: {given}\nWeir -> Sea: {passed_on}\n"
}

fn not_png(name: Str) -> CommandResult {
  refusal(2, "\"{name}\" isn't a PNG, so the picture won't replace it")
}

test "the picture replaces an empty file or a picture, but not another budget" with scenarios {
  with_tool(() => {
    write_file("2025.txt", year(500, 470))
    write_file("2026.txt", year(300, 310))
    write_file("picture", "")
    expect run_command("2025.txt 2026.txt") == not_png("2026.txt")
    expect read_file("2026.txt") == year(300, 310)
    expect run_command("2026.txt picture") == CommandResult {
      stdout: "Scale: 1 pixel = 0.8 ML\nUnaccounted water:\n  gain at Weir: 10 ML\n",
    }

    expect run_command("2025.txt picture") == CommandResult {
      stdout: "Scale: 1 pixel = 2 ML\nUnaccounted water:\n  loss at Weir: 30 ML\n",
    }
  })
}

type StartSize = Int where 0 <= it <= 8

test "whatever a file's name, it's replaced just if it's empty or begins as a PNG does" (
  start_size: StartSize,
  rest: List<u8>,
  is_named_png: Bool,
) with scenarios {
  (name, contents) = (if is_named_png { "a.png" } else { "a.txt" }, png_start[..start_size] + rest)
  with_tool(() => {
    write_file(name, contents)
    ended = run_command("creek {name} --scale 1200")
    if contents.is_empty() or contents.starts_with(png_start) {
      expect ended.exit_code == 0 and run_command("creek new --scale 1200") == ended
      expect read_file_bytes(name) == read_file_bytes("new")
    } else {
      expect ended == not_png(name) and read_file_bytes(name) == contents
    }
  })
}

test "a file that can't be read is left alone, though it could be written" with scenarios {
  contents = each(List<u8>(), copy png_start[..], copy creek.bytes)
  with_tool(() => {
    write_file("locked", contents)
    scenarios.main_host().edit_disk(disk => {
      with Fs, Disk, FileInfo, FileControl = edit disk { file_details.chmod("locked", 0o200) }
    })

    expect run_command("creek locked") == refusal(2, "\"locked\": access is denied")
    expect read_file_bytes("locked") == contents
  })
}

test "a budget that's saved while the picture is being painted is kept"
    with Fs, Disk, FileInfo, FileControl = FakeDisk.new() {
  expect save_picture("out", add => {
    add(png_start)
    io.save("out", creek)
  }) fails NotPng { .. }

  expect io.read_text("out") == creek and io.list_names(".") == ["out"]
}

const gauged_reaches = """
  title: Gauged reaches
  unit: GL
  source: Hills
  river: Weir
  river: Anabranch
  river: Plains
  farm: Rice
  outlet: Sea
  Hills -> Weir: 1000
  Weir -> Anabranch: 200
  Weir -> Rice: 185
  Weir -> Plains: 600
  Anabranch -> Plains: 172
  Plains -> Sea: 781
  """

test "only a difference beyond the tolerance is listed by its place, and in full" with scenarios {
  expected = """
    Scale: 1 pixel = 3 GL
    Tolerance: 2%
    Unaccounted water:
      loss at Anabranch: 28 GL
    Within tolerance:
      gains: 9 GL
      losses: 15 GL

    """
  expect_report(gauged_reaches, "--tolerance 2", expected)
}

test "a gain or a loss may be just the tolerance, of the larger side" with scenarios {
  text = """
    unit: ML
    source: Hills
    river: A
    river: B
    river: C
    river: D
    outlet: Sea
    Hills -> A: 500
    A -> Sea: 490
    Hills -> B: 500
    B -> Sea: 489
    Hills -> C: 490
    C -> Sea: 500
    Hills -> D: 489
    D -> Sea: 500
    """
  expected = """
    Scale: 1 pixel = 5 ML
    Tolerance: 2%
    Unaccounted water:
      loss at B: 11 ML
      gain at D: 11 ML
    Within tolerance:
      gains: 10 ML
      losses: 10 ML

    """
  expect_report(text, "--tolerance 2", expected)
}

test "with nothing beyond tolerance the heading goes, but a thin stub is listed" with scenarios {
  text = """
    unit: ML
    source: Hills
    river: Weir
    river: Pool
    outlet: Sea
    Hills -> Weir: 1000
    Weir -> Pool: 975
    Pool -> Sea: 978
    """
  expected = """
    Scale: 1 pixel = 5 ML
    Tolerance: 2.5%
    Within tolerance:
      gains: 3 ML
      losses: 25 ML
    Too thin for this scale, and drawn dashed:
      gain at Pool: 3 ML

    """
  expect_report(text, "--tolerance 2.50 --scale 5", expected)
}

test "the tolerance goes by a volume that counts storage" with scenarios {
  text = """
    unit: GL
    source: Hills
    river: Dam
    river: Lake
    town: Millbrook
    outlet: Sea
    storage: Dam: 1650 to 750
    storage: Lake: 100 to 110
    Hills -> Dam: 100
    Dam -> Millbrook: 400
    Millbrook -> Lake: 392
    Dam -> Lake: 570
    Lake -> Sea: 900
    """
  expected = """
    Scale: 1 pixel = 3 GL
    Tolerance: 3%
    Unaccounted water:
      loss at Lake: 52 GL
    Within tolerance:
      losses: 30 GL

    """
  expect_report(text, "--tolerance 3", expected)
}

test "huge volumes are judged exactly" with scenarios {
  text = """
    source: Hills
    river: A
    river: B
    outlet: Sea
    Hills -> A: 2000000000000000000
    A -> Sea: 1999800000000000000
    Hills -> B: 2000000000000000000
    B -> Sea: 1999799999999999999
    """
  expected = """
    Scale: 1 pixel = 10,000,000,000,000,000
    Tolerance: 0.01%
    Unaccounted water:
      loss at B: 200,000,000,000,001
    Within tolerance:
      losses: 200,000,000,000,000
    Too thin for this scale, and drawn dashed:
      loss at A: 200,000,000,000,000
      loss at B: 200,000,000,000,001

    """
  expect_report(text, "--tolerance 0.01", expected)
}

test "a tolerance of 0 is stated, and leaves nothing out" with scenarios {
  expected = """
    Scale: 1 pixel = 3 GL
    Tolerance: 0%
    Unaccounted water:
      loss at Weir: 15 GL
      loss at Anabranch: 28 GL
      gain at Plains: 9 GL
    Water in: 1,009 GL
      sources: 1,000 GL (99.1%)
      unaccounted gains: 9 GL (0.9%)
    Water out: 1,009 GL
      farms: 185 GL (18.3%)
      outlets: 781 GL (77.4%)
      unaccounted losses: 43 GL (4.3%)

    """
  expect_report(gauged_reaches, "--tolerance 0 --shares", expected)
}

test "a tolerance of 100 allows a place to lose or gain all of its water" with scenarios {
  text = """
    unit: ML
    source: Hills
    river: Dead end
    farm: Vines
    outlet: Sea
    Hills -> Dead end: 300
    Vines -> Sea: 40
    """
  expected = """
    Scale: 1 pixel = 0.8 ML
    Tolerance: 100%
    Within tolerance:
      gains: 40 ML
      losses: 300 ML

    """
  expect_report(text, "--tolerance 100", expected)
}

test "the shares still count what's within tolerance, so that they balance" with scenarios {
  expected = """
    Scale: 1 pixel = 3 GL
    Tolerance: 2%
    Unaccounted water:
      loss at Anabranch: 28 GL
    Within tolerance:
      gains: 9 GL
      losses: 15 GL
    Water in: 1,009 GL
      sources: 1,000 GL (99.1%)
      unaccounted gains: 9 GL (0.9%)
    Water out: 1,009 GL
      farms: 185 GL (18.3%)
      outlets: 781 GL (77.4%)
      unaccounted losses: 43 GL (4.3%)

    """
  expect_report(gauged_reaches, "--shares --tolerance 2", expected)
}

test "a wrong tolerance is refused, and no picture is saved" with scenarios {
  with_tool(() => {
    write_file("b.txt", gauged_reaches)
    for wrong in ["100.01", "-1", "2.555", "2%", "x", ""] {
      ended = run_command("b.txt b.png --tolerance {wrong}")
      expect ended.exit_code == 2 and ended.stdout == "" and ended.stderr.contains("--tolerance")
    }

    expect read_file_bytes("b.png") is none
  })
}

test "twenty losses that are each within tolerance are added up" with scenarios {
  var text = "unit: ML\nsource: R0\noutlet: R21\n", volume = 10_000
  for at in 0..=20 {
    if at > 0 { text.add("river: R{at}\n") }
    text.add("R{at} -> R{at + 1}: {volume}\n")
    volume -= volume / 50
  }

  expected = """
    Scale: 1 pixel = 30 ML
    Tolerance: 2%
    Within tolerance:
      losses: 3,317 ML

    """
  expect_report(text, "--tolerance 2", expected)
}

test "what's within tolerance comes between what's unaccounted and what's thin" with scenarios {
  text = """
    unit: GL
    source: Hills
    river: Weir
    river: Pool
    river: Plains
    river: Lakes
    town: Millbrook
    outlet: Sea
    Hills -> Weir: 1000
    Weir -> Millbrook: 100
    Millbrook -> Pool: 99
    Weir -> Pool: 885
    Pool -> Plains: 999
    Plains -> Lakes: 900
    Lakes -> Sea: 898
    """
  expected = """
    Scale: 1 pixel = 3 GL
    Tolerance: 2%
    Unaccounted water:
      loss at Plains: 99 GL
    Within tolerance:
      gains: 15 GL
      losses: 17 GL
    Too thin for this scale, and drawn dashed:
      loss at Lakes: 2 GL
      use at Millbrook: 1 GL
    Water in: 1,015 GL
      sources: 1,000 GL (98.5%)
      unaccounted gains: 15 GL (1.5%)
    Water out: 1,015 GL
      towns: 1 GL (0.1%)
      outlets: 898 GL (88.5%)
      unaccounted losses: 116 GL (11.4%)

    """
  expect_report(text, "--tolerance 2 --shares", expected)
}

test "an estuary that passes a little to evaporation has discharged the rest" with scenarios {
  text = """
    unit: GL
    source: Hills
    outlet: Estuary
    evaporation: Air
    Hills -> Estuary: 1000
    Estuary -> Air: 5
    """
  expected = """
    Scale: 1 pixel = 3 GL
    Water in: 1,000 GL
      sources: 1,000 GL (100.0%)
    Water out: 1,000 GL
      evaporation: 5 GL (0.5%)
      outlets: 995 GL (99.5%)

    """
  expect_report(text, "--shares", expected)
}

test "a thin discharge is listed, an outlet can gain, and an evaporation can lose" with scenarios {
  text = """
    unit: ML
    source: Hills
    outlet: Mouth
    outlet: Drain
    evaporation: Air
    wetland: Saltmarsh
    Hills -> Mouth: 500
    Mouth -> Saltmarsh: 498
    Hills -> Drain: 100
    Drain -> Saltmarsh: 130
    Hills -> Air: 200
    Air -> Saltmarsh: 20
    """
  expected = """
    Scale: 1 pixel = 5 ML
    Tolerance: 1%
    Unaccounted water:
      gain at Drain: 30 ML
      loss at Air: 180 ML
    Too thin for this scale, and drawn dashed:
      discharge at Mouth: 2 ML
    Water in: 830 ML
      sources: 800 ML (96.4%)
      unaccounted gains: 30 ML (3.6%)
    Water out: 830 ML
      wetlands: 648 ML (78.1%)
      evaporation: 0 ML (0.0%)
      outlets: 2 ML (0.2%)
      unaccounted losses: 180 ML (21.7%)

    """
  expect_report(text, "--scale 5 --tolerance 1 --shares", expected)
}

const pasted_twice = """
  unit: ML
  source: Hills
  river: Weir
  wetland: Marsh
  outlet: Sea
  Hills -> Weir: 1000
  Weir -> Marsh: 300
  Weir -> Sea: 700
  Hills -> Weir: 1000
  Weir -> Marsh: 300
  Weir -> Sea: 700
  """

fn repeat_warnings(pairs: [(Int, Int)]) -> Text {
  pairs
    .map(((line, first)) => "ribbons: line {line} repeats line {first}, and both are counted\n")
    .join("")
}

test "flows that are pasted twice are both counted, with a warning" with scenarios {
  warnings = repeat_warnings([(9, 6), (10, 7), (11, 8)])
  expect_report(pasted_twice, "", "Scale: 1 pixel = 5 ML\n", warnings)
}

test "a warning names the first line like it, and a flow of 0 gets none" with scenarios {
  text = """
    unit: ML
    source: Hills
    farm: Rice
    # monthly orders
    Hills -> Rice: 60
    Hills -> Rice: 0
    Hills -> Rice: 80
    Hills -> Rice: 60

    Hills -> Rice: 0
    Hills->Rice :  60
    """
  expect_report(text, "", "Scale: 1 pixel = 0.7 ML\n", repeat_warnings([(8, 5), (11, 5)]))
}

// With so few ends and volumes, a line is often like an earlier one in some ways, or in all.
type Few = Int where 0 <= it <= 2
data FlowLine { from: Few, goes_on: Bool, volume: Few, is_respelled: Bool, has_comment: Bool }

fn FlowLine.to(self) -> Int {
  (@from + if @goes_on { 1 } else { 2 }) % 3
}

test "just the lines that repeat a flow get warnings, which change nothing else" (
  first: FlowLine,
  rest: List<FlowLine>,
) with scenarios {
  var lines: List<Text> = ["river: Reach 0", "river: Reach 1", "river: Reach 2"]
  var sums = Map<(Int, Int), Int>(), earlier = List<(Int, (Int, Int, Int))>()
  var expected = List<(Int, Int)>()
  places = lines.join("\n")
  for flow in [first] + rest {
    if flow.has_comment { lines.push("# Reach 0 -> Reach 1: 1") }
    lines.push(
      if flow.is_respelled {
        "REACH  {flow.from}->reach {flow.to()} : 0{flow.volume}"
      } else {
        "Reach {flow.from} -> Reach {flow.to()}: {flow.volume}"
      }
    )

    said = (Int(flow.from), flow.to(), Int(flow.volume))
    if flow.volume > 0 and earlier.first_where(((_, other)) => other == said) is some(found) {
      expected.push((lines.size, found.0))
    }

    earlier.push((lines.size, said))
    sums.get_or_insert((flow.from, flow.to()), 0) += flow.volume
  }

  summed = sums.map(((from, to), volume) => "\nReach {from} -> Reach {to}: {volume}").join("")
  with_tool(() => {
    write_file("lines", lines.join("\n"))
    write_file("summed", places + summed)
    plain = run_command("summed summed.png --scale 1")
    expect plain.exit_code == 0 and plain.stderr == ""
    expect run_command("lines lines.png --scale 1")
      == CommandResult { ..plain, stderr: repeat_warnings(expected) }
    expect read_file_bytes("lines.png") == read_file_bytes("summed.png")
  })
}

test "a run that's refused gives no warning of repeats" with scenarios {
  with_tool(() => {
    write_file("twice", pasted_twice)
    write_file("typo.txt", pasted_twice + "\nWeir -> Mash: 1")
    write_file("flood", pasted_twice + "\nHills -> Sea: 8000")
    write_file("deluge", pasted_twice + "\nHills -> Sea: 8001")
    expect run_command("typo.txt out.png") == refusal(1, "line 12: no place is named \"Mash\"")
    expect run_command("twice creek") == not_png("creek")
    expect run_command("flood out.png --scale 0.01")
      == refusal(2, "the picture would be over a million pixels wide or tall")
    expect run_command("deluge out.png --scale 0.01")
      == refusal(2, "at that scale, a place would be over a million pixels thick")
  })
}

test "every sort of stub can be too thin, and each counts in the shares" with scenarios {
  text = """
    unit: ML
    source: Hills
    source: Bore
    river: Dam
    river: Pool
    town: Mill
    outlet: Mouth
    wetland: Marsh
    storage: Dam: 103 to 100
    storage: Pool: 10 to 14
    Hills -> Dam: 1000
    Dam -> Bore: 100
    Bore -> Pool: 106
    Dam -> Mill: 200
    Mill -> Pool: 193
    Dam -> Pool: 705
    Pool -> Mouth: 991
    Mouth -> Marsh: 983
    """
  expected = """
    Scale: 1 pixel = 10 ML
    Tolerance: 0.5%
    Unaccounted water:
      loss at Pool: 9 ML
    Within tolerance:
      gains: 2 ML
    Too thin for this scale, and drawn dashed:
      supply at Bore: 6 ML
      from storage at Dam: 3 ML
      gain at Dam: 2 ML
      to storage at Pool: 4 ML
      loss at Pool: 9 ML
      use at Mill: 7 ML
      discharge at Mouth: 8 ML
    Water in: 1,011 ML
      sources: 1,006 ML (99.5%)
      from storage: 3 ML (0.3%)
      unaccounted gains: 2 ML (0.2%)
    Water out: 1,011 ML
      towns: 7 ML (0.7%)
      wetlands: 983 ML (97.2%)
      outlets: 8 ML (0.8%)
      to storage: 4 ML (0.4%)
      unaccounted losses: 9 ML (0.9%)

    """
  expect_report(text, "--scale 10 --tolerance 0.5 --shares", expected)
}

test "a wetland that got nothing and dried out has its own storage as its share" with scenarios {
  text = """
    unit: GL
    source: Hills
    wetland: Dry marsh
    town: Ghost town
    outlet: Sea
    storage: Dry marsh: 300 to 0
    Hills -> Sea: 600
    Hills -> Dry marsh: 0
    """
  expected = """
    Scale: 1 pixel = 2 GL
    Too thin for this scale, and drawn dashed:
      Hills -> Dry marsh: 0 GL
    Water in: 900 GL
      sources: 600 GL (66.7%)
      from storage: 300 GL (33.3%)
    Water out: 900 GL
      towns: 0 GL (0.0%)
      wetlands: 300 GL (33.3%)
      outlets: 600 GL (66.7%)

    """
  expect_report(text, "--shares", expected)
}

test "a budget is read whatever its line endings, order, case and spacing" with scenarios {
  text =
    "\u{feff}Title: Hills -> sea: 2026\r\n\r\n# A dry year\r\nunit: GL\r\nsource: Río  Alto\r\n"
      + "\tRÍO ALTO->weir :  12\r\nWEIR -> mill: 9\r\nRiver: Weir\r\ntown: Mill"
  expect_report(text, "", "Scale: 1 pixel = 0.03 GL\nUnaccounted water:\n  loss at Weir: 3 GL\n")
}

test "a volume with a comma is refused, and so is a budget with only storage" with scenarios {
  with_tool(() => {
    write_file("comma", "source: Hills\ntown: Mill\n\n# From the gauge\nHills -> Mill: 1,500\n")
    write_file("still", "source: Hills\nriver: Dam\nstorage: Dam: 10 to 20\n")
    expect run_command("comma out.png")
      == refusal(1, "line 5: a volume is a whole number, written in digits alone")
    expect run_command("still out.png --shares") == refusal(1, "the budget has no flows to draw")
    expect read_file_bytes("out.png") is none
  })
}
