// These tests run the real main on a simulated machine.
import file_details
import system { FakeDisk }
import server/scenarios { CommandResult, read_file, read_file_bytes, run_command, write_file }
import ./samples

const creek = "unit: ML\nsource: Spring\ntown: Mill\nSpring -> Mill: 1200\n"
const png_start: [u8; 8] = [137, 80, 78, 71, 13, 10, 26, 10]

pub fn with_tool(commands: fn()) {
  files: [(Str, [u8])] = [("creek", creek), ("typo", "source: Spring\nSpring -> Mil: 1\n")]
  scenarios.run(main, autostart: false, files: files, commands)
}

fn refusal(exit_code: Int, message: Str) -> CommandResult {
  CommandResult { exit_code, stderr: "ribbons: {message}\n" }
}

// Runs the command on a budget, and expects just this report and these warnings.
pub fn expect_report(text: Str, options: Str, expected: Str, warnings: Str = "") {
  with_tool(() => {
    write_file("b.txt", text)
    expect run_command("b.txt b.png {options}")
      == CommandResult { stdout: expected, stderr: warnings }
  })
}

test "a budget becomes a picture and a report" with scenarios {
  with_tool(() => {
    expect run_command("creek out.png") == CommandResult { stdout: "Scale: 1 pixel = 3 ML\n" }
    expect read_file_bytes("out.png") is some(picture) and picture[1..4] == "PNG".bytes
  })
}

test "the file has the page for the whole budget, at the chosen scale" with scenarios {
  text = "title: Dry\nriver: Pool\n{creek}Spring -> Pool: 7"
  (has_shares, tolerance) = (each(false, true), each(none, some(Tolerance { percent: 100 })))
  given = samples.basin_of(text, 40, tolerance)
  drawn = page.compose(Report.of(given, has_shares), samples.outline_of(given.budget))
  var expected = List<u8>()
  png.write(
    drawn.width,
    drawn.height,
    (top, rows) => drawn.paint(top, rows).into_pixels(),
    bytes => expected.extend(bytes),
  )

  with_tool(() => {
    write_file("dry", text)
    expect run_command(
      "dry out.png --scale 40"
        + (if has_shares { " --shares" } else { "" })
        + (if tolerance is none { "" } else { " --tolerance 100" })
    ).exit_code == 0
    expect read_file_bytes("out.png") == expected
  })
}

test "a chosen scale decides what's too thin" with scenarios {
  expected = """
    Scale: 1 pixel = 1,200.01 ML
    Too thin for this scale, and drawn dashed:
      Spring -> Mill: 1,200 ML

    """
  expect_report(creek, "--scale 1200", "Scale: 1 pixel = 1,200 ML\n")
  expect_report(creek, "--scale 1200.01", expected)
}

test "a mistake in a storage line is refused, and no shares are printed" with scenarios {
  with_tool(() => {
    write_file(
      "twice",
      "source: Hills\nriver: Dam\nstorage: Dam: 10 to 20\nHills -> Dam: 10\n"
        + "storage: DAM: 20 to 30\n",
    )
    write_file("sea", "source: Hills\nstorage: Sea: 10 to 20\noutlet: Sea\nHills -> Sea: 10\n")
    expect run_command("twice out.png --shares")
      == refusal(1, "line 5: the storage at \"DAM\" is given twice")
    expect run_command("sea out.png --shares") == refusal(1, "line 2: an outlet can't have storage")
    expect read_file_bytes("out.png") is none
  })
}

test "the scale goes by a change in storage, and not by what's held" with scenarios {
  with_tool(() => {
    write_file("dam", creek + "storage: Mill: 9000000 to 8990000")
    expect run_command("dam out.png") == CommandResult { stdout: "Scale: 1 pixel = 30 ML\n" }
    expect run_command("dam out.png --scale 0.01")
      == refusal(2, "at that scale, a place would be over a million pixels thick")
  })
}

test "a scale that can't be drawn is refused" with scenarios {
  with_tool(() => {
    write_file("flood", creek + "Spring -> Mill: 8801")
    expect run_command("flood out.png --scale 0.01")
      == refusal(2, "at that scale, a place would be over a million pixels thick")
    for wrong in ["0", "-1", "0.001", "x"] {
      expect run_command("creek out.png --scale={wrong}").exit_code == 2
    }

    expect read_file_bytes("out.png") is none
  })
}

test "a picture that's too tall to open is refused, though each place would fit" with scenarios {
  with_tool(() => {
    write_file("twins", "source: A\nsource: B\ntown: C\ntown: D\nA -> C: 6000\nB -> D: 6000")
    write_file("out.png", png_start)
    expect run_command("twins out.png --scale 0.01")
      == refusal(2, "the picture would be over a million pixels wide or tall")
    expect read_file_bytes("out.png") is some(kept) and kept == png_start
  })
}

test "a run that's refused harms no file" with scenarios {
  with_tool(() => {
    expect run_command("typo creek") == refusal(1, "line 2: no place is named \"Mil\"")
    expect run_command("x creek") == refusal(2, "\"x\": no such file or folder")
    expect run_command("creek ./creek") == refusal(2, "the picture would overwrite the budget")
    expect read_file("creek") == creek

    write_file("out.png", png_start)
    expect run_command("typo out.png").exit_code == 1 and run_command("x out.png").exit_code == 2
    expect read_file_bytes("out.png") is some(kept) and kept == png_start
  })
}

test "a name that the font can't spell gets a warning" with scenarios {
  warning = "ribbons: the font lacks characters in \"洞庭湖\", so they're drawn as boxes\n"
  expect_report(creek + "wetland: 洞庭湖", "", "Scale: 1 pixel = 3 ML\n", warning)
  text = "unit: GL\nsource: Hills\nwetland: 洞庭湖\nHills -> 洞庭湖: 1200\n"
  expect_report(text, "", "Scale: 1 pixel = 3 GL\n", warning)
}

fn year(given: Int, passed_on: Int) -> Text {
  "unit: ML\nsource: Springs\nriver: Weir\noutlet: Sea\n"
    + "Springs -> Weir: {given}\nWeir -> Sea: {passed_on}\n"
}

fn not_png(name: Str) -> CommandResult {
  refusal(2, "\"{name}\" isn't a PNG, so the picture won't replace it")
}

test "the picture replaces an empty file or a picture, but not another budget" with scenarios {
  with_tool(() => {
    write_file("2025.txt", year(500, 470))
    write_file("2026.txt", year(300, 310))
    write_file("picture", "")
    expect run_command("2025.txt 2026.txt") == not_png("2026.txt")
    expect read_file("2026.txt") == year(300, 310)
    expect run_command("2026.txt picture") == CommandResult {
      stdout: "Scale: 1 pixel = 0.8 ML\nUnaccounted water:\n  gain at Weir: 10 ML\n",
    }

    expect run_command("2025.txt picture") == CommandResult {
      stdout: "Scale: 1 pixel = 2 ML\nUnaccounted water:\n  loss at Weir: 30 ML\n",
    }
  })
}

type StartSize = Int where 0 <= it <= 8

test "whatever a file's name, it's replaced just if it's empty or begins as a PNG does" (
  start_size: StartSize,
  rest: List<u8>,
  is_named_png: Bool,
) with scenarios {
  (name, contents) = (if is_named_png { "a.png" } else { "a.txt" }, png_start[..start_size] + rest)
  with_tool(() => {
    write_file(name, contents)
    ended = run_command("creek {name} --scale 1200")
    if contents.is_empty() or contents.starts_with(png_start) {
      expect ended.exit_code == 0 and run_command("creek new --scale 1200") == ended
      expect read_file_bytes(name) == read_file_bytes("new")
    } else {
      expect ended == not_png(name) and read_file_bytes(name) == contents
    }
  })
}

test "a file that can't be read is left alone, though it could be written" with scenarios {
  contents = each(List<u8>(), copy png_start[..], copy creek.bytes)
  with_tool(() => {
    write_file("locked", contents)
    scenarios.main_host().edit_disk(disk => {
      with Fs, Disk, FileInfo, FileControl = edit disk { file_details.chmod("locked", 0o200) }
    })

    expect run_command("creek locked") == refusal(2, "\"locked\": access is denied")
    expect read_file_bytes("locked") == contents
  })
}

test "a budget that's saved while the picture is being painted is kept"
    with Fs, Disk, FileInfo, FileControl = FakeDisk.new() {
  expect save_picture("out", add => {
    add(png_start)
    io.save("out", creek)
  }) fails NotPng { .. }

  expect io.read_text("out") == creek and io.list_names(".") == ["out"]
}

const pasted_twice = """
  unit: ML
  source: Hills
  river: Weir
  wetland: Marsh
  outlet: Sea
  Hills -> Weir: 1000
  Weir -> Marsh: 300
  Weir -> Sea: 700
  Hills -> Weir: 1000
  Weir -> Marsh: 300
  Weir -> Sea: 700
  """

fn repeat_warnings(pairs: [(Int, Int)]) -> Text {
  pairs
    .map(((line, first)) => "ribbons: line {line} repeats line {first}, and both are counted\n")
    .join("")
}

test "flows that are pasted twice are both counted, with a warning" with scenarios {
  warnings = repeat_warnings([(9, 6), (10, 7), (11, 8)])
  expect_report(pasted_twice, "", "Scale: 1 pixel = 5 ML\n", warnings)
}

test "a warning names the first line like it, and a flow of 0 gets none" with scenarios {
  text = """
    unit: ML
    source: Hills
    farm: Rice
    # monthly orders
    Hills -> Rice: 60
    Hills -> Rice: 0
    Hills -> Rice: 80
    Hills -> Rice: 60

    Hills -> Rice: 0
    Hills->Rice :  60
    """
  expect_report(text, "", "Scale: 1 pixel = 0.7 ML\n", repeat_warnings([(8, 5), (11, 5)]))
}

// With so few ends and volumes, a line is often like an earlier one in some ways, or in all.
type Few = Int where 0 <= it <= 2
data FlowLine { from: Few, goes_on: Bool, volume: Few, is_respelled: Bool, has_comment: Bool }

fn FlowLine.to(self) -> Int {
  (@from + if @goes_on { 1 } else { 2 }) % 3
}

test "just the lines that repeat a flow get warnings, which change nothing else" (
  first: FlowLine,
  rest: List<FlowLine>,
) with scenarios {
  var lines: List<Text> = ["river: Reach 0", "river: Reach 1", "river: Reach 2"]
  var sums = Map<(Int, Int), Int>(), earlier = List<(Int, (Int, Int, Int))>()
  var expected = List<(Int, Int)>()
  places = lines.join("\n")
  for flow in [first] + rest {
    if flow.has_comment { lines.push("# Reach 0 -> Reach 1: 1") }
    lines.push(
      if flow.is_respelled {
        "REACH  {flow.from}->reach {flow.to()} : 0{flow.volume}"
      } else {
        "Reach {flow.from} -> Reach {flow.to()}: {flow.volume}"
      }
    )

    said = (Int(flow.from), flow.to(), Int(flow.volume))
    if flow.volume > 0 and earlier.first_where(((_, other)) => other == said) is some(found) {
      expected.push((lines.size, found.0))
    }

    earlier.push((lines.size, said))
    sums.get_or_insert((flow.from, flow.to()), 0) += flow.volume
  }

  summed = sums.map(((from, to), volume) => "\nReach {from} -> Reach {to}: {volume}").join("")
  with_tool(() => {
    write_file("lines", lines.join("\n"))
    write_file("summed", places + summed)
    plain = run_command("summed summed.png --scale 1")
    expect plain.exit_code == 0 and plain.stderr == ""
    expect run_command("lines lines.png --scale 1")
      == CommandResult { ..plain, stderr: repeat_warnings(expected) }
    expect read_file_bytes("lines.png") == read_file_bytes("summed.png")
  })
}

test "a run that's refused gives no warning of repeats" with scenarios {
  with_tool(() => {
    write_file("twice", pasted_twice)
    write_file("typo.txt", pasted_twice + "\nWeir -> Mash: 1")
    write_file("flood", pasted_twice + "\nHills -> Sea: 8000")
    write_file("deluge", pasted_twice + "\nHills -> Sea: 8001")
    expect run_command("typo.txt out.png") == refusal(1, "line 12: no place is named \"Mash\"")
    expect run_command("twice creek") == not_png("creek")
    expect run_command("flood out.png --scale 0.01")
      == refusal(2, "the picture would be over a million pixels wide or tall")
    expect run_command("deluge out.png --scale 0.01")
      == refusal(2, "at that scale, a place would be over a million pixels thick")
  })
}

test "a budget is read whatever its line endings, order, case and spacing" with scenarios {
  text =
    "\u{feff}Title: Hills -> sea: 2026\r\n\r\n# A dry year\r\nunit: GL\r\nsource: Río  Alto\r\n"
      + "\tRÍO ALTO->weir :  12\r\nWEIR -> mill: 9\r\nRiver: Weir\r\ntown: Mill"
  expect_report(text, "", "Scale: 1 pixel = 0.03 GL\nUnaccounted water:\n  loss at Weir: 3 GL\n")
}

test "a volume with a comma is refused, and so is a budget with only storage" with scenarios {
  with_tool(() => {
    write_file("comma", "source: Hills\ntown: Mill\n\n# From the gauge\nHills -> Mill: 1,500\n")
    write_file("still", "source: Hills\nriver: Dam\nstorage: Dam: 10 to 20\n")
    expect run_command("comma out.png")
      == refusal(1, "line 5: a volume is a whole number, written in digits alone")
    expect run_command("still out.png --shares") == refusal(1, "the budget has no flows to draw")
    expect read_file_bytes("out.png") is none
  })
}
