// Lemmas about the lists of links and flows at a node.
part of network

pub proof fn unlinked(links: [Link], node: Int) {
  require every link in links { link.from < node and link.to < node }
  claim links_into(links, node) == [] and links_out_of(links, node) == []
  claim flows_into(links, node) == [] and flows_out_of(links, node) == []
}

// The links at a node add up to its own water in the budget.
pub proof fn totals_at(network: Network, budget: Budget, at: Size) {
  require network.is_wired(), network.carries(budget), at < network.nodes.size

  spec node = network.nodes[at]
  spec inflow = total_in(budget.flows, network.links, node.entering)
  spec outflow = total_in(budget.flows, network.links, node.leaving)
  claim match node.role {
    :place(place) =>
      inflow == received(budget.flows, place) and outflow == given(budget.flows, place)
    :lane(flow) => inflow == volume_of(budget.flows, flow) and outflow == inflow
    :departure(flow) => inflow == volume_of(budget.flows, flow) and outflow == 0
    :arrival(flow) => inflow == 0 and outflow == volume_of(budget.flows, flow)
  }

  // The order of a stack makes no difference to its total, on either side.
  permutation_sum(
    node.entering,
    links_into(network.links, at),
    link => volume_in(budget.flows, network.links, link),
  )
  permutation_sum(
    node.leaving,
    links_out_of(network.links, at),
    link => volume_in(budget.flows, network.links, link),
  )
  links_add_up(budget.flows, network.links, network.links.size, at)
  flows_add_up(budget.flows, budget.flows.size, at)
}

proof fn links_add_up(flows: [Flow], links: [Link], count: Int, node: Int) {
  require 0 <= count <= links.size
  decreases count
  claim total_in(flows, links, links_into(links[..count], node))
    == flows_into(links[..count], node).sum(flow => volume_of(flows, flow))
  claim total_in(flows, links, links_out_of(links[..count], node))
    == flows_out_of(links[..count], node).sum(flow => volume_of(flows, flow))

  if count > 0 { links_add_up(flows, links, count - 1, node) }
}

proof fn flows_add_up(flows: [Flow], count: Int, place: Int) {
  require 0 <= count <= flows.size
  decreases count
  claim received_by(flows[..count], place).sum(flow => volume_of(flows, flow))
    == received(flows[..count], place)
  claim given_by(flows[..count], place).sum(flow => volume_of(flows, flow))
    == given(flows[..count], place)

  if count > 0 { flows_add_up(flows, count - 1, place) }
}

// Each link is listed by the two nodes that it joins, once by each, and by no other.
pub proof fn links_are_listed_once(network: Network) {
  require network.is_wired()
  claim every at, node in network.nodes {
    are_distinct(node.entering)
      and are_distinct(node.leaving)
      and (every link in node.entering {
        link < network.links.size and network.links[link].to == at
      })
      and (every link in node.leaving {
        link < network.links.size and network.links[link].from == at
      })
  } by {
    listed_at(network.links, at)
  }

  claim every at, link in network.links {
    network.nodes[link.from].leaving.has(at) and network.nodes[link.to].entering.has(at)
  } by {
    listed_at(network.links, link.from)
    listed_at(network.links, link.to)
  }
}

pub spec fn are_distinct(items: [Int]) -> Bool {
  every later in 0..items.size {
    every at in 0..later { items[at] != items[later] }
  }
}

proof fn listed_at(links: [Link], node: Int) {
  decreases links.size
  claim are_distinct(links_into(links, node)) and are_distinct(links_out_of(links, node))
  claim every at in links_into(links, node) { 0 <= at < links.size and links[at].to == node }
  claim every at in links_out_of(links, node) { 0 <= at < links.size and links[at].from == node }
  claim every at, link in links {
    (link.to != node or links_into(links, node).has(at))
      and (link.from != node or links_out_of(links, node).has(at))
  }

  if links.size > 0 { listed_at(links[..links.size - 1], node) }
}
