// These tests run the real main on a simulated machine, and check what it does with files. Other
// modules' tests run it through the helpers here.
import file_details
import system { FakeDisk }
import server/scenarios { CommandResult, read_file, read_file_bytes, run_command, write_file }
import ./samples

const readme: Str = embed "../README.md"
const mill_creek: Str = embed "../examples/mill-creek.txt"

pub const creek = "unit: ML\nsource: Spring\ntown: Mill\nSpring -> Mill: 1200\n"
pub const png_start: [u8; 8] = [137, 80, 78, 71, 13, 10, 26, 10]

pub fn with_tool(commands: fn()) {
  files: [(Str, [u8])] = [("creek", creek), ("typo", "source: Spring\nSpring -> Mil: 1\n")]
  scenarios.run(main, autostart: false, files: files, commands)
}

pub fn refusal(exit_code: Int, message: Str) -> CommandResult {
  CommandResult { exit_code, stderr: "ribbons: {message}\n" }
}

pub fn not_png(name: Str) -> CommandResult {
  refusal(2, "\"{name}\" isn't a PNG, so the picture won't replace it")
}

// Runs the command on a budget, and expects just this report and these warnings.
pub fn expect_report(text: Str, options: Str, expected: Str, warnings: Str = "") {
  with_tool(() => {
    write_file("b.txt", text)
    expect run_command("b.txt b.png {options}")
      == CommandResult { stdout: expected, stderr: warnings }
  })
}

test "a budget becomes a picture and a report" with scenarios {
  with_tool(() => {
    expect run_command("creek out.png") == CommandResult { stdout: "Scale: 1 pixel = 3 ML\n" }
    expect read_file_bytes("out.png") is some(picture) and picture[1..4] == "PNG".bytes
  })
}

test "README.md begins with a budget, and the report that it gives" with scenarios {
  report = "Scale: 1 pixel = 2 ML\nUnaccounted water:\n  loss at Weir: 30 ML\n"
  expect_report(mill_creek, "", report)
  for shown in [mill_creek, report] {
    indented = shown.lines().map(line => if line.is_empty() { "" } else { "    {line}" })
    expect readme.contains(indented.join("\n"))
  }
}

test "the file has the page for the whole budget, at the chosen scale" with scenarios {
  text = "title: Dry\nriver: Pool\n{creek}Spring -> Pool: 7"
  (has_shares, tolerance) = (each(false, true), each(none, some(Tolerance { percent: 100 })))
  given = samples.basin_of(text, 40, tolerance)
  drawn = page.compose(Report.of(given, has_shares), samples.outline_of(given.budget))
  var expected = List<u8>()
  png.write(
    drawn.width,
    drawn.height,
    (top, rows) => drawn.paint(top, rows).into_pixels(),
    bytes => expected.extend(bytes),
  )

  with_tool(() => {
    write_file("dry", text)
    expect run_command(
      "dry out.png --scale 40"
        + (if has_shares { " --shares" } else { "" })
        + (if tolerance is none { "" } else { " --tolerance 100" })
    ).exit_code == 0
    expect read_file_bytes("out.png") == expected
  })
}

test "a run that's refused harms no file" with scenarios {
  with_tool(() => {
    expect run_command("typo creek") == refusal(1, "line 2: no place is named \"Mil\"")
    expect run_command("x creek") == refusal(2, "\"x\": no such file or folder")
    expect run_command("creek ./creek") == refusal(2, "the picture would overwrite the budget")
    expect read_file("creek") == creek

    write_file("out.png", png_start)
    expect run_command("typo out.png").exit_code == 1 and run_command("x out.png").exit_code == 2
    expect read_file_bytes("out.png") is some(kept) and kept == png_start
  })
}

fn year(given: Int, passed_on: Int) -> Text {
  "unit: ML\nsource: Springs\nriver: Weir\noutlet: Sea\n"
    + "Springs -> Weir: {given}\nWeir -> Sea: {passed_on}\n"
}

test "the picture replaces an empty file or a picture, but not another budget" with scenarios {
  with_tool(() => {
    write_file("2025.txt", year(500, 470))
    write_file("2026.txt", year(300, 310))
    write_file("picture", "")
    expect run_command("2025.txt 2026.txt") == not_png("2026.txt")
    expect read_file("2026.txt") == year(300, 310)
    expect run_command("2026.txt picture") == CommandResult {
      stdout: "Scale: 1 pixel = 0.8 ML\nUnaccounted water:\n  gain at Weir: 10 ML\n",
    }

    expect run_command("2025.txt picture") == CommandResult {
      stdout: "Scale: 1 pixel = 2 ML\nUnaccounted water:\n  loss at Weir: 30 ML\n",
    }
  })
}

type StartSize = Int where 0 <= it <= 8

test "whatever a file's name, it's replaced just if it's empty or begins as a PNG does" (
  start_size: StartSize,
  rest: List<u8>,
  is_named_png: Bool,
) with scenarios {
  (name, contents) = (if is_named_png { "a.png" } else { "a.txt" }, png_start[..start_size] + rest)
  with_tool(() => {
    write_file(name, contents)
    ended = run_command("creek {name} --scale 1200")
    if contents.is_empty() or contents.starts_with(png_start) {
      expect ended.exit_code == 0 and run_command("creek new --scale 1200") == ended
      expect read_file_bytes(name) == read_file_bytes("new")
    } else {
      expect ended == not_png(name) and read_file_bytes(name) == contents
    }
  })
}

test "a file that can't be read is left alone, though it could be written" with scenarios {
  contents = each(List<u8>(), copy png_start[..], copy creek.bytes)
  with_tool(() => {
    write_file("locked", contents)
    scenarios.main_host().edit_disk(disk => {
      with Fs, Disk, FileInfo, FileControl = edit disk { file_details.chmod("locked", 0o200) }
    })

    expect run_command("creek locked") == refusal(2, "\"locked\": access is denied")
    expect read_file_bytes("locked") == contents
  })
}

test "a budget that's saved while the picture is being painted is kept"
    with Fs, Disk, FileInfo, FileControl = FakeDisk.new() {
  expect save_picture("out", add => {
    add(png_start)
    io.save("out", creek)
  }) fails NotPng { .. }

  expect io.read_text("out") == creek and io.list_names(".") == ["out"]
}
