import random
import server/scenarios { read_file_bytes, run_command, write_file }
import ./main { expect_report, refusal, with_tool }
import ./samples { Sample, place_count }

const two_places = "source: A\ntown: B\n"

test "a budget, with a byte-order mark, CR LF, comments and a place declared late" {
  text = "\u{feff}Title: Hills -> sea: 2026\r\n\r\n# Dry\r\nunit: GL\r\nsource: Río  Alto\r\n"
    + "\tRÍO ALTO->mill :  12\r\ntown: Mill"
  expect parse(text) == Budget {
    title: "Hills -> sea: 2026",
    unit: "GL",
    places: [Place { name: "Río Alto", kind: :source }, Place { name: "Mill", kind: :town }],
    flows: [Flow { from: 0, to: 1, volume: 12 }],
  }
}

test "flows with the same ends and direction are added up" {
  expect parse(two_places + "A -> B: 5\nB -> A: 0\nA -> B: 7").flows
    == [Flow { from: 0, to: 1, volume: 12 }, Flow { from: 1, to: 0, volume: 0 }]
}

test "storage is read as a fall or a rise, wherever its line is" {
  text = "Storage : road TO ruin:9 TO  2\nriver: Road to Ruin\ntown: storage\nsource: C\n"
    + "storage -> C: 1\nstorage: storage: 0 to 30\nstorage: C: 5 to 5"
  expect parse(text).places == [
    Place { name: "Road to Ruin", kind: :river, fall: 7 },
    Place { name: "storage", kind: :town, rise: 30 },
    Place { name: "C", kind: :source },
  ]
}

test "a change in storage counts toward the total, and what's held doesn't" {
  most = Int.max_value()
  levels = each("{most} to {most - 2}", "{most - 2} to {most}")
  storage = "storage: A: {levels}\n"
  expect mistake_in("{two_places}{storage}A -> B: {most - 2}") is none
  expect mistake_in("{two_places}{storage}A -> B: {most - 1}") == :on_line(4, :too_much_water)
  expect mistake_in("{two_places}A -> B: {most - 1}\n{storage}") == :on_line(4, :too_much_water)

  // A fall doesn't make room for a rise.
  expect mistake_in("{two_places}storage: A: {most} to 0\nstorage: B: 0 to 1\nA -> B: 0")
    == :on_line(4, :too_much_water)
}

test "a place has one storage line at most, and an evaporation or an outlet has none" {
  levels = each("10 to 20", "10 to 10")
  twice = "source: Hills\nriver: Dam\nstorage: Dam: {levels}\nHills -> Dam: 10\n"
    + "storage: DAM: 20 to 30\n"
  expect mistake_in(twice) == :on_line(5, :repeated_storage("DAM"))

  kind = each(Kind.all)
  found = mistake_in("source: Hills\nstorage: Sea: {levels}\n{kind.name}: Sea\nHills -> Sea: 10\n")
  if kind is :evaporation | :outlet {
    expect found == :on_line(2, :cannot_store(kind))
  } else {
    expect found is none
  }
}

test "each mistake is refused with its line" {
  cases: List<(Text, Problem)> = [
    ("A B 5", :unknown_line),
    ("A -> B 5", :unknown_line),
    ("city: C", :unknown_word("city")),
    ("farm: a", :repeated("a")),
    ("farm:", :bad_name),
    ("river: #2 Canal", :bad_name),
    ("farm: C: D", :bad_name),
    ("farm: C -> D", :bad_name),
    ("farm: C\u{1b}[2J", :control_character),
    ("farm: C\rfarm: D", :odd_line_ending),
    ("A -> C: 5", :unknown_place("C")),
    ("A -> B -> A: 5", :unknown_place("B -> A")),
    ("A -> a: 5", :flows_to_itself),
    ("A -> B:", :bad_volume),
    ("A -> B: -5", :bad_volume),
    ("A -> B: 1.5", :bad_volume),
    ("A -> B: 1,500", :bad_volume),
    ("A -> B: 9223372036854775808", :too_much_water),
    ("storage", :bad_storage),
    ("storage: A", :bad_storage),
    ("storage: A 1 to 2", :bad_storage),
    ("storage: A: 1", :bad_storage),
    ("storage: A: 1 to", :bad_storage),
    ("storage: A: 1to2", :bad_storage),
    ("storage: A: 1 -> 2", :bad_storage),
    ("storage: A: 1 to 2 to 3", :bad_storage),
    ("storage: A: 1 to 2: 3", :bad_storage),
    ("storage: C: 1 to 2", :unknown_place("C")),
    ("storage: A: -1 to 2", :bad_volume),
    ("storage: A: 1 to 1,500", :bad_volume),
    ("storage: A: 9223372036854775808 to 9223372036854775807", :holds_too_much),
  ]
  for (line, problem) in cases { expect mistake_in(two_places + line) == :on_line(3, problem) }

  expect mistake_in([0xff]) == :on_line(1, :not_utf8)
  expect mistake_in("unit: GL\nunit: ML") == :on_line(2, :repeated("unit"))
  expect mistake_in(two_places + "A -> B: 9223372036854775807\nB -> A: 1")
    == :on_line(4, :too_much_water)
  expect mistake_in(each("", two_places, two_places + "storage: A: 1 to 2")) == :no_flows
}

fn mistake_in(input: [u8]) -> Mistake? {
  _ = parse(input) catch mistake { return mistake }
  none
}

test "a damaged budget is refused, or has flows between its own places" (at: u8, byte: u8?) {
  var input = copy "title: T\n# c\n{two_places}A -> B: 5\nB -> A: 2\nstorage: B: 3 to 1\n".bytes
  index = Int(at) % input.size
  if byte is some(changed) { input[index] = changed } else { input.truncate(index) }
  parsed = parse(input) catch _ { return }
  expect parsed.flows.all(
    flow => flow.from != flow.to and max(flow.from, flow.to) < parsed.places.size
  )
}

// Returns a sample's lines, with a comment and a blank line, in any order.
fn shuffled_lines(sample: Sample, seed: u64) -> List<Text> {
  var lines = sample.lines() + ["# P0 -> P1: 5", ""], rng = random.new(seed)
  rng.shuffle(edit lines)
  lines
}

test "in any order of lines, each place and each drop of water is read" (
  sample: Sample,
  seed: u64,
) {
  parsed = parse(shuffled_lines(sample, seed).join("\n"))
  expect parsed.places.sorted_by(place => place.name[..]) == List.filled_by(place_count, at => {
    change = sample.storage_at(at).map(held => Int(held.end) - held.start) else 0
    Place {
      name: samples.name_of(at),
      kind: sample.kinds[at],
      fall: max(-change, 0),
      rise: max(change, 0),
    }
  })

  for from, giver in parsed.places {
    for to, receiver in parsed.places {
      written = sample.flows().filter(flow => {
        samples.name_of(flow.from) == giver.name and samples.name_of(flow.to()) == receiver.name
      })

      found = parsed.flows.filter(flow => flow.from == from and flow.to == to)
      expect found.size == min(written.size, 1)
      expect found.sum(flow => flow.volume) == written.sum(flow => Int(flow.volume))
    }
  }
}

test "a mistake is refused with its own line's number, wherever it is" (
  sample: Sample,
  seed: u64,
  position: u8,
) {
  var lines = shuffled_lines(sample, seed)
  at = Int(position) % (lines.size + 1)
  lines.insert(at, each("lake: X", "P0 -> X: 1", "P0 -> P3: x", "storage: X: 1 to 2"))
  expect mistake_in(lines.join(each("\n", "\r\n"))) is some(:on_line(number, _))
    and number == at + 1
}

test "a comment that ends in a bare CR doesn't swallow the flow after it" {
  expect mistake_in(two_places + "A -> B: 5\n# The flood\rA -> B: 700\n") is some(:on_line(4, _))
}

test "a page break or a spare CR at either end of a line is only space" {
  expect parse("source: A\r\r\n\u{c}\n\rtown: B\nA -> B: 5\r") == parse(two_places + "A -> B: 5")
}

// Everything besides LF that an editor or a word processor may show as the end of a line.
const odd_endings: List<Text> = [
  "\r",
  "\u{b}",
  "\u{c}",
  "\u{1c}",
  "\u{1d}",
  "\u{1e}",
  "\u{85}",
  "\u{2028}",
  "\u{2029}",
]

test "any other ending between two lines is refused there" (sample: Sample, seed: u64) {
  var lines = sample.lines() + ["# Dry", "title: Dry", "unit: GL"], rng = random.new(seed)
  rng.shuffle(edit lines)
  for ending in odd_endings {
    for at in 1..lines.size {
      text = lines[..at].join("\n") + ending + lines[at..].join("\n")
      expect mistake_in(text) is some(:on_line(number, _)) and number == at
    }
  }
}

test "a budget is read whatever its line endings, order, case and spacing" with scenarios {
  text =
    "\u{feff}Title: Hills -> sea: 2026\r\n\r\n# A dry year\r\nunit: GL\r\nsource: Río  Alto\r\n"
      + "\tRÍO ALTO->weir :  12\r\nWEIR -> mill: 9\r\nRiver: Weir\r\ntown: Mill"
  expect_report(text, "", "Scale: 1 pixel = 0.03 GL\nUnaccounted water:\n  loss at Weir: 3 GL\n")
}

test "a mistake in a storage line is refused, and no shares are printed" with scenarios {
  with_tool(() => {
    write_file(
      "twice",
      "source: Hills\nriver: Dam\nstorage: Dam: 10 to 20\nHills -> Dam: 10\n"
        + "storage: DAM: 20 to 30\n",
    )
    write_file("sea", "source: Hills\nstorage: Sea: 10 to 20\noutlet: Sea\nHills -> Sea: 10\n")
    expect run_command("twice out.png --shares")
      == refusal(1, "line 5: the storage at \"DAM\" is given twice")
    expect run_command("sea out.png --shares") == refusal(1, "line 2: an outlet can't have storage")
    expect read_file_bytes("out.png") is none
  })
}

test "a volume with a comma is refused, and so is a budget with only storage" with scenarios {
  with_tool(() => {
    write_file("comma", "source: Hills\ntown: Mill\n\n# From the gauge\nHills -> Mill: 1,500\n")
    write_file("still", "source: Hills\nriver: Dam\nstorage: Dam: 10 to 20\n")
    expect run_command("comma out.png")
      == refusal(1, "line 5: a volume is a whole number, written in digits alone")
    expect run_command("still out.png --shares") == refusal(1, "the budget has no flows to draw")
    expect read_file_bytes("out.png") is none
  })
}
