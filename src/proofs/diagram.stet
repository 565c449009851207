// Lemmas and terms that only the proofs in diagram.stet use.
part of diagram

// Says whether the first `count` links that leave a node start at their edges of its stack.
spec fn Diagram.starts_are_set(self, edges: [LinkEdges], at: Int, count: Int) -> Bool {
  0 <= at < @stations.size and every rank, link in @network.nodes[at].leaving {
    rank >= count
      or edges.get(link) is some(found)
        and found.top.start == @tops[at] + @stations[at].leaving[rank]
        and found.bottom.start == @tops[at] + @stations[at].leaving[rank + 1]
  }
}

spec fn Diagram.ends_are_set(self, edges: [LinkEdges], at: Int, count: Int) -> Bool {
  0 <= at < @stations.size and every rank, link in @network.nodes[at].entering {
    rank >= count
      or edges.get(link) is some(found)
        and found.top.end == @tops[at] + @stations[at].entering[rank]
        and found.bottom.end == @tops[at] + @stations[at].entering[rank + 1]
  }
}

// Says whether a scene has gained these stubs and this hatching, and lost no ribbon or dash.
spec fn adds_stubs(before: Scene, after: Scene, stubs: [Heights], hatched: [Heights]) -> Bool {
  before.ribbons.is_prefix_of(after.ribbons)
    and before.dashes.is_prefix_of(after.dashes)
    and after.ribbons.map(heights) == before.ribbons.map(heights) + stubs
    and after.hatches.map(heights) == before.hatches.map(heights) + hatched
}

proof fn keeps_its_thickness(diagram: Diagram, ribbons: [Ribbon], link: Int) {
  require diagram.has_links(ribbons), 0 <= link < diagram.network.links.size
  claim diagram.is_to_scale(ribbons[link], link)

  networks.links_are_listed_once(diagram.network)
  leaving = diagram.network.nodes[diagram.network.links[link].from].leaving
  entering = diagram.network.nodes[diagram.network.links[link].to].entering
  if leaving.find(link) is some(rank) { takes_its_share(diagram, leaving, rank) }
  if entering.find(link) is some(rank) { takes_its_share(diagram, entering, rank) }
  wanted =
    exact_thickness(diagram.scale, volume_in(diagram.budget.flows, diagram.network.links, link))
  prove 0 <= start_thickness(ribbons, link) - wanted <= 1
  prove 0 <= end_thickness(ribbons, link) - wanted <= 1

  // What holds at both ends holds all along the curve.
  prove every progress: Progress {
    0 <= ribbons[link].bottom.height(progress) - ribbons[link].top.height(progress) - wanted <= 1
  } by {
    // A ribbon's thickness stays between those of its two ends.
    spacing_is_kept(ribbons[link].top, ribbons[link].bottom, progress)
  }
}

proof fn takes_its_share(diagram: Diagram, links: [Size], rank: Int) {
  require 0 <= rank < links.size
  claim 0
    <= exact_thickness(diagram.scale, diagram.total(links[..rank + 1]))
      - exact_thickness(diagram.scale, diagram.total(links[..rank]))
      - exact_thickness(
        diagram.scale,
        volume_in(diagram.budget.flows, diagram.network.links, links[rank]),
      )
    <= 1

  prove diagram.total(links[..rank]) >= 0
}

proof fn sides_add_up(diagram: Diagram, ribbons: [Ribbon], at: Int) {
  require diagram.has_links(ribbons), 0 <= at < diagram.stations.size
  claim not diagram.has_to_balance(at)
    or diagram.drawn_in(ribbons, at) == diagram.drawn_out(ribbons, at)

  node = diagram.network.nodes[at]
  prove every count in 0..=node.entering.size {
    node.entering[..count].sum(link => end_thickness(ribbons, link))
      == exact_thickness(diagram.scale, diagram.total(node.entering[..count]))
  }

  prove every count in 0..=node.leaving.size {
    node.leaving[..count].sum(link => start_thickness(ribbons, link))
      == exact_thickness(diagram.scale, diagram.total(node.leaving[..count]))
  }
}
