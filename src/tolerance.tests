import server/scenarios { read_file_bytes, run_command, write_file }
import ./budget { Volume }
import ./main { expect_report, with_tool }
import ./report { Report }
import ./samples { Sample, stub_volume }

test "a tolerance is read, and shown with no trailing zeros" {
  (given, shown) = each(
    ("0", "0"),
    ("0.00", "0"),
    ("0.01", "0.01"),
    (".5", "0.5"),
    ("2.50", "2.5"),
    ("02", "2"),
    ("10", "10"),
    ("100", "100"),
    ("100.00", "100"),
  )
  expect Tolerance.read(given) is some(found) and "{found}" == shown
}

test "anything but a number from 0 to 100, with at most two places, is refused" {
  for wrong in ["100.01", "101", "9".repeat(30), "-1", "-0", "+2", "2.555", "2.500", "2%", "2,5"] {
    expect Tolerance.read(wrong) is none
  }

  for wrong in ["", ".", "1.2.", " 2", "1e1", "nan", "٢"] { expect Tolerance.read(wrong) is none }
}

test "every tolerance is read back from what it shows" {
  for hundredths in 0..=10_000 {
    tolerance = Tolerance { percent: AllowedPercent.units(hundredths) }
    expect Tolerance.read("{tolerance}") == tolerance
  }
}

fn may_lose(receives: Volume, loss: Volume, percent: AllowedPercent) -> Bool {
  stub = Stub { way: :loss, volume: loss }
  account = Account { inflow: receives, outflow: receives - loss, difference: stub }
  is_tolerated(stub, account, Tolerance { percent })
}

test "the limit is exact, however large the volumes" {
  expect may_lose(500, 10, 2) and not may_lose(500, 11, 2)
  expect may_lose(549, 10, 2) and not may_lose(549, 11, 2)

  most = Int.max_value()
  expect may_lose(most, most / 10_000, 0.01) and not may_lose(most, most / 10_000 + 1, 0.01)
  expect may_lose(most, most, 100) and not may_lose(most, most, 99.99)
  expect not may_lose(most, 1, 0)
}

test "only a gain or a loss is ever tolerated, and only if there's a tolerance" {
  (stub, account) =
    (Stub { way: each(balance.Way.all), volume: 1 }, Account { inflow: 9, outflow: 8 })
  expect is_tolerated(stub, account, Tolerance { percent: 100 }) == (stub.way is :gain | :loss)
  expect not is_tolerated(stub, account, none)
}

const gauged_reaches = """
  title: Gauged reaches
  unit: GL
  source: Hills
  river: Weir
  river: Anabranch
  river: Plains
  farm: Rice
  outlet: Sea
  Hills -> Weir: 1000
  Weir -> Anabranch: 200
  Weir -> Rice: 185
  Weir -> Plains: 600
  Anabranch -> Plains: 172
  Plains -> Sea: 781
  """

test "only a difference beyond the tolerance is listed by its place, and in full" with scenarios {
  expected = """
    Scale: 1 pixel = 3 GL
    Tolerance: 2%
    Unaccounted water:
      loss at Anabranch: 28 GL
    Within tolerance:
      gains: 9 GL
      losses: 15 GL

    """
  expect_report(gauged_reaches, "--tolerance 2", expected)
}

test "a gain or a loss may be just the tolerance, of the larger side" with scenarios {
  text = """
    unit: ML
    source: Hills
    river: A
    river: B
    river: C
    river: D
    outlet: Sea
    Hills -> A: 500
    A -> Sea: 490
    Hills -> B: 500
    B -> Sea: 489
    Hills -> C: 490
    C -> Sea: 500
    Hills -> D: 489
    D -> Sea: 500
    """
  expected = """
    Scale: 1 pixel = 5 ML
    Tolerance: 2%
    Unaccounted water:
      loss at B: 11 ML
      gain at D: 11 ML
    Within tolerance:
      gains: 10 ML
      losses: 10 ML

    """
  expect_report(text, "--tolerance 2", expected)
}

test "with nothing beyond tolerance the heading goes, but a thin stub is listed" with scenarios {
  text = """
    unit: ML
    source: Hills
    river: Weir
    river: Pool
    outlet: Sea
    Hills -> Weir: 1000
    Weir -> Pool: 975
    Pool -> Sea: 978
    """
  expected = """
    Scale: 1 pixel = 5 ML
    Tolerance: 2.5%
    Within tolerance:
      gains: 3 ML
      losses: 25 ML
    Too thin for this scale, and drawn dashed:
      gain at Pool: 3 ML

    """
  expect_report(text, "--tolerance 2.50 --scale 5", expected)
}

test "the tolerance goes by a volume that counts storage" with scenarios {
  text = """
    unit: GL
    source: Hills
    river: Dam
    river: Lake
    town: Millbrook
    outlet: Sea
    storage: Dam: 1650 to 750
    storage: Lake: 100 to 110
    Hills -> Dam: 100
    Dam -> Millbrook: 400
    Millbrook -> Lake: 392
    Dam -> Lake: 570
    Lake -> Sea: 900
    """
  expected = """
    Scale: 1 pixel = 3 GL
    Tolerance: 3%
    Unaccounted water:
      loss at Lake: 52 GL
    Within tolerance:
      losses: 30 GL

    """
  expect_report(text, "--tolerance 3", expected)
}

test "huge volumes are judged exactly" with scenarios {
  text = """
    source: Hills
    river: A
    river: B
    outlet: Sea
    Hills -> A: 2000000000000000000
    A -> Sea: 1999800000000000000
    Hills -> B: 2000000000000000000
    B -> Sea: 1999799999999999999
    """
  expected = """
    Scale: 1 pixel = 10,000,000,000,000,000
    Tolerance: 0.01%
    Unaccounted water:
      loss at B: 200,000,000,000,001
    Within tolerance:
      losses: 200,000,000,000,000
    Too thin for this scale, and drawn dashed:
      loss at A: 200,000,000,000,000
      loss at B: 200,000,000,000,001

    """
  expect_report(text, "--tolerance 0.01", expected)
}

test "a tolerance of 0 is stated, and leaves nothing out" with scenarios {
  expected = """
    Scale: 1 pixel = 3 GL
    Tolerance: 0%
    Unaccounted water:
      loss at Weir: 15 GL
      loss at Anabranch: 28 GL
      gain at Plains: 9 GL
    Water in: 1,009 GL
      sources: 1,000 GL (99.1%)
      unaccounted gains: 9 GL (0.9%)
    Water out: 1,009 GL
      farms: 185 GL (18.3%)
      outlets: 781 GL (77.4%)
      unaccounted losses: 43 GL (4.3%)

    """
  expect_report(gauged_reaches, "--tolerance 0 --shares", expected)
}

test "a tolerance of 100 allows a place to lose or gain all of its water" with scenarios {
  text = """
    unit: ML
    source: Hills
    river: Dead end
    farm: Vines
    outlet: Sea
    Hills -> Dead end: 300
    Vines -> Sea: 40
    """
  expected = """
    Scale: 1 pixel = 0.8 ML
    Tolerance: 100%
    Within tolerance:
      gains: 40 ML
      losses: 300 ML

    """
  expect_report(text, "--tolerance 100", expected)
}

test "the shares still count what's within tolerance, so that they balance" with scenarios {
  expected = """
    Scale: 1 pixel = 3 GL
    Tolerance: 2%
    Unaccounted water:
      loss at Anabranch: 28 GL
    Within tolerance:
      gains: 9 GL
      losses: 15 GL
    Water in: 1,009 GL
      sources: 1,000 GL (99.1%)
      unaccounted gains: 9 GL (0.9%)
    Water out: 1,009 GL
      farms: 185 GL (18.3%)
      outlets: 781 GL (77.4%)
      unaccounted losses: 43 GL (4.3%)

    """
  expect_report(gauged_reaches, "--shares --tolerance 2", expected)
}

test "twenty losses that are each within tolerance are added up" with scenarios {
  var text = "unit: ML\nsource: R0\noutlet: R21\n", volume = 10_000
  for at in 0..=20 {
    if at > 0 { text.add("river: R{at}\n") }
    text.add("R{at} -> R{at + 1}: {volume}\n")
    volume -= volume / 50
  }

  expected = """
    Scale: 1 pixel = 30 ML
    Tolerance: 2%
    Within tolerance:
      losses: 3,317 ML

    """
  expect_report(text, "--tolerance 2", expected)
}

test "what's within tolerance comes between what's unaccounted and what's thin" with scenarios {
  text = """
    unit: GL
    source: Hills
    river: Weir
    river: Pool
    river: Plains
    river: Lakes
    town: Millbrook
    outlet: Sea
    Hills -> Weir: 1000
    Weir -> Millbrook: 100
    Millbrook -> Pool: 99
    Weir -> Pool: 885
    Pool -> Plains: 999
    Plains -> Lakes: 900
    Lakes -> Sea: 898
    """
  expected = """
    Scale: 1 pixel = 3 GL
    Tolerance: 2%
    Unaccounted water:
      loss at Plains: 99 GL
    Within tolerance:
      gains: 15 GL
      losses: 17 GL
    Too thin for this scale, and drawn dashed:
      loss at Lakes: 2 GL
      use at Millbrook: 1 GL
    Water in: 1,015 GL
      sources: 1,000 GL (98.5%)
      unaccounted gains: 15 GL (1.5%)
    Water out: 1,015 GL
      towns: 1 GL (0.1%)
      outlets: 898 GL (88.5%)
      unaccounted losses: 116 GL (11.4%)

    """
  expect_report(text, "--tolerance 2 --shares", expected)
}

test "a wrong tolerance is refused, and no picture is saved" with scenarios {
  with_tool(() => {
    write_file("b.txt", gauged_reaches)
    for wrong in ["100.01", "-1", "2.555", "2%", "x", ""] {
      ended = run_command("b.txt b.png --tolerance {wrong}")
      expect ended.exit_code == 2 and ended.stdout == "" and ended.stderr.contains("--tolerance")
    }

    expect read_file_bytes("b.png") is none
  })
}

// Returns the lines under one of a report's headings, or none if it doesn't have that heading.
fn lines_under(printed: Str, heading: Str) -> List<Text>? {
  lines = printed.lines()
  var found = List<Text>()
  for line in lines[(try lines.find(heading)) + 1..] {
    found.push(line.strip_prefix("  ") else break)
  }

  found
}

// Adds up the volumes in the lines that begin with a word.
fn total_of(lines: [Text], word: Str) -> Int {
  lines.filter(line => line.starts_with(word)).sum(line => {
    line.cut_last(' ').1?.replace(",", "").to_int() else panic("a line ends with a volume")
  })
}

test "every gain and loss counts once, as unaccounted or as within tolerance" (
  sample: Sample,
  tolerance: Tolerance,
) {
  given = sample.to_basin(1, each(none, some(tolerance)))
  (accounts, printed) = (given.accounts, Report.of(given).text())
  listed = lines_under(printed, "Unaccounted water:") else []
  left_over = [
    ("gains", accounts.sum(account => stub_volume(account, :gain)) - total_of(listed, "gain at ")),
    ("losses", accounts.sum(account => stub_volume(account, :loss)) - total_of(listed, "loss at ")),
  ].filter(((_, volume)) => volume != 0)

  expected = left_over.map(((title, volume)) => "{title}: {volume.with_commas()}")
  expect lines_under(printed, "Within tolerance:")
    == if expected.is_empty() { none } else { some(expected) }
}
