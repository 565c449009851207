// Lemmas and terms that only the proofs in diagram.stet use.
part of diagram

// Says whether the first `count` links that leave a node start at their edges of its stack.
spec fn Diagram.starts_are_set(self, edges: [LinkEdges], at: Int, count: Int) -> Bool {
  0 <= at < @stations.size and every rank, link in @network.nodes[at].leaving {
    rank >= count
      or edges.get(link) is some(found)
        and found.top.start == @tops[at] + @stations[at].leaving[rank]
        and found.bottom.start == @tops[at] + @stations[at].leaving[rank + 1]
  }
}

spec fn Diagram.ends_are_set(self, edges: [LinkEdges], at: Int, count: Int) -> Bool {
  0 <= at < @stations.size and every rank, link in @network.nodes[at].entering {
    rank >= count
      or edges.get(link) is some(found)
        and found.top.end == @tops[at] + @stations[at].entering[rank]
        and found.bottom.end == @tops[at] + @stations[at].entering[rank + 1]
  }
}

// Says whether a scene has gained these stubs, each hatched, and lost no ribbon or dash.
spec fn adds_stubs(before: Scene, after: Scene, stubs: [Heights]) -> Bool {
  before.ribbons.is_prefix_of(after.ribbons)
    and before.dashes.is_prefix_of(after.dashes)
    and after.ribbons.map(heights) == before.ribbons.map(heights) + stubs
    and after.hatches.map(heights) == before.hatches.map(heights) + stubs
}
