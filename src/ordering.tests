import ./parser
import ./samples { Sample, laid_out }

fn rank_of(built: Network, node: Size) -> Int {
  built.columns[built.nodes[node].column].find(node) else panic("a node is in its own column")
}

// Counts crossings by looking at every pair of links.
fn plain_crossings(built: Network) -> Int {
  built.links.sum(a => built.links.count(b => {
    built.nodes[a.from].column == built.nodes[b.from].column
      and rank_of(built, a.from) < rank_of(built, b.from)
      and rank_of(built, a.to) > rank_of(built, b.to)
  }))
}

test "crossings are counted as a plain count has them" (sample: Sample) {
  built = laid_out(sample.to_budget())
  expect Order.of(built).crossings() == plain_crossings(built)
}

test "ordering loses no node, adds no crossing, and stacks ribbons by their far ends" (
  sample: Sample,
) {
  before = laid_out(sample.to_budget())
  var after = copy before
  reduce_crossings(edit after)
  expect after.columns.map(column => column.sorted()) == before.columns
  expect plain_crossings(after) <= plain_crossings(before)
  for node in after.nodes {
    expect node.entering.map(link => rank_of(after, after.links[link].from)).is_sorted()
    expect node.leaving.map(link => rank_of(after, after.links[link].to)).is_sorted()
  }
}

// The plain count takes cubic time.
type Choices = List<u8> where it.size <= 60

test "a river that only splits, or only merges, has no crossings" (choices: Choices, merges: Bool) {
  var text = "river: 0\n"
  for at, choice in [u8(0)] + choices {
    (branch, trunk) = (at + 1, Int(choice) % (at + 1))
    text.add("river: {branch}\n")
    text.add(if merges { "{branch} -> {trunk}: 1\n" } else { "{trunk} -> {branch}: 1\n" })
  }

  var built = laid_out(parser.parse(text))
  reduce_crossings(edit built)
  expect plain_crossings(built) == 0
}
