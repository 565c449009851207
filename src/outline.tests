import server/scenarios
import ./budget { Flow }
import ./main { expect_report }
import ./network { Network, network_of }
import ./parser
import ./samples { Sample, laid_out }

test "a tributary, and a farm on it, lie near the reach that it joins" {
  built = network_of("abcdestf", "ab bc cd de st te tf")
  expect built.nodes.map(node => node.column) == [0, 1, 2, 3, 4, 2, 3, 4]
}

test "only the flow that closes a loop is cut" {
  built = network_of("abcd", "ab bc cd db")
  expect built.nodes[4..].map(node => (node.role, Int(node.column)))
    == [(Role.departure(3), 4), (Role.arrival(3), 0)]
}

// Returns the positions of the flows that are cut.
fn cuts(built: Network) -> List<Size> {
  built.nodes.filter_map(node => if node.role is :departure(flow) { some(flow) } else { none })
}

test "a pump is cut, and not the river that's listed after it" with scenarios {
  input = """
    unit: ML
    source: Springs
    river: Upper
    river: Lower
    outlet: Sea
    Lower -> Upper: 20
    Springs -> Upper: 500
    Upper -> Lower: 520
    Lower -> Sea: 500
    """
  given = parser.parse(input)
  built = laid_out(given)
  expect cuts(built).map(at => given.describe(given.flows[at])) == ["Lower -> Upper: 20 ML"]
  expect built.nodes[..4].map(node => node.column) == [0, 1, 2, 3]
  expect_report(input, "--scale 2", "Scale: 1 pixel = 2 ML\n")
}

test "repeated lines are added up before a loop is cut, and of equal flows the later is cut"
    with scenarios {
  input = """
    unit: ML
    source: Hills
    river: Lake
    river: Weir
    farm: Rice
    river: Lower
    river: Pump
    outlet: Sea
    Rice -> Lake: 70
    Lower -> Pump: 3
    Pump -> Weir: 3
    Hills -> Lake: 1500
    Lake -> Weir: 1570
    Weir -> Rice: 60
    Weir -> Rice: 60
    Weir -> Lower: 1453
    Lower -> Sea: 1450
    """
  given = parser.parse(input)
  expect cuts(laid_out(given)).map(at => given.describe(given.flows[at]))
    == ["Rice -> Lake: 70 ML", "Pump -> Weir: 3 ML"]
  expected = """
    Scale: 1 pixel = 4 ML
    Too thin for this scale, and drawn dashed:
      Lower -> Pump: 3 ML
      Pump -> Weir: 3 ML

    """
  warning = "ribbons: line 15 repeats line 14, and both are counted\n"
  expect_report(input, "--scale 4", expected, warning)
}

test "a repeated flow ranks among its equals by its first line" {
  expect cuts(network_of("ab", "ab ba ba ab")) == [1]
}

// Says whether water can get from a flow's receiver back to its giver, by some other flows.
fn closes_loop(flow: Flow, others: [Flow]) -> Bool {
  var reached = Set.of([flow.to])
  for _ in 0..samples.place_count {
    for other in others {
      if reached.has(other.from) { reached.add(other.to) }
    }
  }

  reached.has(flow.from)
}

test "a flow is cut only if it's a smallest flow of some loop" (sample: Sample) {
  given = sample.to_budget()
  for at in cuts(laid_out(given)) {
    flow = given.flows[at]
    expect closes_loop(flow, given.flows.filter(other => other.volume >= flow.volume))
  }
}

// With only a few sizes of flow, many are equal.
test "a flow is cut just if it closes a loop with uncut ones that are larger, or equal and earlier" (
  sample: Sample,
  largest: u8,
) {
  drawn = sample.to_budget()
  flows = drawn.flows.map(flow => Flow { ..flow, volume: flow.volume % (Int(largest) + 1) })
  cut = cuts(laid_out(Budget { ..drawn, flows }))
  for at, flow in flows {
    var considered = List<Flow>()
    for position, other in flows {
      is_ahead = other.volume > flow.volume or (other.volume == flow.volume and position < at)
      if is_ahead and not cut.has(position) { considered.push(other) }
    }

    expect cut.has(at) == closes_loop(flow, considered)
  }
}

test "an outline has no lanes, and isn't given up on if its columns would fit" (sample: Sample) {
  given = sample.to_budget()
  built = laid_out(given)
  outline = try Outline.of(given, built.columns.size)
  expect outline.nodes.size == given.places.size + 2 * cuts(built).size
  expect outline.columns().size == built.columns.size
}

test "an outline's heads and mouths are the network's" (sample: Sample) {
  given = sample.to_budget()
  built = laid_out(given)
  for at, node in samples.outline_of(given).nodes {
    expect node.is_head == built.nodes[at].entering.is_empty()
    expect node.is_mouth == built.nodes[at].leaving.is_empty()
  }
}

test "the search for loops gives up on a river that has too many columns" {
  text = "river: a\nriver: b\nriver: c\nriver: d\nriver: e\n"
    + "a -> b: 2\nb -> c: 3\nc -> d: 4\nd -> e: 5\ne -> a: 1"
  expect Outline.of(parser.parse(text), 3) is none
}
