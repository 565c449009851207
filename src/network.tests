import ./parser
import ./samples { Sample, laid_out }

// Each flow is two letters, which name the places that it joins.
pub fn network_of(places: Str, flows: Str) -> Network {
  lines = places.char_list().map(name => "river: {name}")
    + flows.words().map(pair => "{pair[..1]} -> {pair[1..]}: 1")
  laid_out(parser.parse(lines.join("\n")))
}

test "a flow that skips columns has a lane in each" {
  built = network_of("abcd", "ab bc cd ad")
  expect built.columns == [[0], [1, 4], [2, 5], [3]]
  expect built.nodes[4..].all(node => node.role == :lane(3))
}

test "every flow runs from its giver to its receiver, a column at a time" (sample: Sample) {
  given = sample.to_budget()
  built = laid_out(given)
  expect built.columns.all(column => not column.is_empty())
  expect built.links.all(link => built.nodes[link.to].column == built.nodes[link.from].column + 1)
  for at, flow in given.flows {
    path = built.links.filter(link => link.flow == at)
    expect path[0].from == flow.from and path[path.size - 1].to == flow.to
    for step in 1..path.size {
      (end, start) = (path[step - 1].to, path[step].from)
      if end == start {
        expect built.nodes[end].role == :lane(at)
      } else {
        expect built.nodes[end].role == :departure(at) and built.nodes[start].role == :arrival(at)
      }
    }
  }
}
