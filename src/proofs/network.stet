// Lemmas about the lists of links and flows at a node.
part of network

proof fn unlinked(links: [Link], node: Int) {
  require every link in links { link.from < node and link.to < node }
  claim links_into(links, node) == [] and links_out_of(links, node) == []
  claim flows_into(links, node) == [] and flows_out_of(links, node) == []
}

// The links at a node add up to its own water in the budget.
pub proof fn totals_at(network: Network, budget: Budget, at: Size) {
  require network.is_wired(), network.carries(budget), at < network.nodes.size

  spec node = network.nodes[at]
  spec inflow = total_in(budget.flows, network.links, node.entering)
  spec outflow = total_in(budget.flows, network.links, node.leaving)
  claim match node.role {
    :place(place) =>
      inflow == received(budget.flows, place) and outflow == given(budget.flows, place)
    :lane(flow) => inflow == volume_of(budget.flows, flow) and outflow == inflow
    :departure(flow) => inflow == volume_of(budget.flows, flow) and outflow == 0
    :arrival(flow) => inflow == 0 and outflow == volume_of(budget.flows, flow)
  }

  permutation_sum(
    node.entering,
    links_into(network.links, at),
    link => volume_in(budget.flows, network.links, link),
  )
  permutation_sum(
    node.leaving,
    links_out_of(network.links, at),
    link => volume_in(budget.flows, network.links, link),
  )
  links_add_up(budget.flows, network.links, network.links.size, at)
  flows_add_up(budget.flows, budget.flows.size, at)
}

proof fn links_add_up(flows: [Flow], links: [Link], count: Int, node: Int) {
  require 0 <= count <= links.size
  decreases count
  claim total_in(flows, links, links_into(links[..count], node))
    == flows_into(links[..count], node).sum(flow => volume_of(flows, flow))
  claim total_in(flows, links, links_out_of(links[..count], node))
    == flows_out_of(links[..count], node).sum(flow => volume_of(flows, flow))

  if count > 0 { links_add_up(flows, links, count - 1, node) }
}

proof fn flows_add_up(flows: [Flow], count: Int, place: Int) {
  require 0 <= count <= flows.size
  decreases count
  claim received_by(flows[..count], place).sum(flow => volume_of(flows, flow))
    == received(flows[..count], place)
  claim given_by(flows[..count], place).sum(flow => volume_of(flows, flow))
    == given(flows[..count], place)

  if count > 0 { flows_add_up(flows, count - 1, place) }
}
