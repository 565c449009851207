// A budget's nodes in their columns, joined by links that each go one column to the right.
part proofs/network

import ./balance { given, received }
import ./budget { Budget, Flow, volume_of }
import ./outline { Outline }

// A place holds its position in the budget's places, and the others hold that of their flow.
pub type Role =
  | place(Size)
  | lane(Size)       // where a long flow passes through a column
  | departure(Size)  // where a return flow leaves the picture
  | arrival(Size)    // where it comes back in

// `entering` and `leaving` are the node's links, from top to bottom.
pub data Node { role: Role, column: Size, entering: List<Size> = [], leaving: List<Size> = [] }

// The part of a flow that joins two nodes.
pub data Link { from: Size, to: Size, flow: Size }

// Each column lists its nodes from top to bottom. The first nodes are the budget's places.
pub data Network { nodes: List<Node> = [], links: List<Link> = [], columns: List<List<Size>> = [] }

// Gives each of an outline's long flows a lane in each column that it passes.
pub fn Network.of(budget: Budget, outline: Outline) -> Network {
  proved require outline.carries(budget)
  claim result.is_wired() and result.carries(budget)

  var network = Network {}
  for at, node in outline.nodes {
    invariant network.is_wired() and network.links == [] and network.nodes.size == at
    invariant every done, added in network.nodes { added.role == outline.nodes[done].role }

    _ = network.add_node(node.role, node.column)
  }

  for done, link in outline.links {
    invariant every at, node in outline.nodes {
      network.nodes[at].role == node.role
        and flows_into(network.links, at) == flows_into(outline.links[..done], at)
        and flows_out_of(network.links, at) == flows_out_of(outline.links[..done], at)
    }

    invariant every at in outline.nodes.size..network.nodes.size {
      network.nodes[at].role is :lane(flow)
        and flows_into(network.links, at) == [flow]
        and flows_out_of(network.links, at) == [flow]
    }

    network.add_with_lanes(link)
  }

  network
}

fn Network.add_node(edit self, role: Role, column: Size) -> Size {
  proved require @is_wired()
  claim result == (old @nodes).size
    and @nodes == old @nodes + [Node { role, column }]
    and @links == old @links
  claim @is_wired() and flows_into(@links, result) == [] and flows_out_of(@links, result) == []

  node = @nodes.size
  proof unlinked(@links, node)
  while @columns.size <= column { @columns.push([]) }
  @columns[column].push(node)
  @nodes.push(Node { role, column })
  node
}

// Adds one of an outline's links, in pieces that join a lane in each column that it skips.
fn Network.add_with_lanes(edit self, whole: Link) {
  proved require @is_wired() and whole.from < @nodes.size and whole.to < @nodes.size
  claim @is_wired() and @nodes.size >= (old @nodes).size
  claim every link in @links { link.flow == whole.flow or (old @links).has(link) }
  claim every at, node in old @nodes {
    @nodes[at].role == node.role
      and flows_into(@links, at) == flows_into(old @links, at) + only_if(whole.to == at, whole.flow)
      and flows_out_of(@links, at)
        == flows_out_of(old @links, at) + only_if(whole.from == at, whole.flow)
  }

  claim every at in (old @nodes).size..@nodes.size {
    @nodes[at].role == :lane(whole.flow)
      and flows_into(@links, at) == [whole.flow]
      and flows_out_of(@links, at) == [whole.flow]
  }

  var from = whole.from
  for column in @nodes[whole.from].column + 1..@nodes[whole.to].column {
    invariant @is_wired() and @nodes.size >= (old @nodes).size and from < @nodes.size
    invariant every at, node in old @nodes {
      @nodes[at].role == node.role
        and flows_into(@links, at) == flows_into(old @links, at)
        and flows_out_of(@links, at) + only_if(from == at, whole.flow)
          == flows_out_of(old @links, at) + only_if(whole.from == at, whole.flow)
    }

    invariant every at in (old @nodes).size..@nodes.size {
      @nodes[at].role == :lane(whole.flow)
        and flows_into(@links, at) == [whole.flow]
        and flows_out_of(@links, at) + only_if(from == at, whole.flow) == [whole.flow]
    }

    lane = @add_node(:lane(whole.flow), column)
    @add_link(Link { from, to: lane, flow: whole.flow })
    from = lane
  }

  @add_link(Link { ..whole, from })
}

fn Network.add_link(edit self, link: Link) {
  proved require @is_wired()
  claim @links == old @links + [link] and @nodes.size == (old @nodes).size
  claim every at, node in @nodes {
    node.role == (old @nodes)[at].role
      and flows_into(@links, at) == flows_into(old @links, at) + only_if(link.to == at, link.flow)
      and flows_out_of(@links, at)
        == flows_out_of(old @links, at) + only_if(link.from == at, link.flow)
  }

  claim @is_wired()

  @nodes[link.from].leaving.push(@links.size)
  @nodes[link.to].entering.push(@links.size)
  @links.push(link)
}

// Says whether each node lists just the links that end or start at it, and each of them once.
pub spec fn Network.is_wired(self) -> Bool {
  (every link in @links { link.from < @nodes.size and link.to < @nodes.size })
    and every at, node in @nodes {
      is_permutation(node.entering, links_into(@links, at))
        and is_permutation(node.leaving, links_out_of(@links, at))
    }
}

// Says whether the links at each node carry just the flows that belong there, each of them once.
pub spec fn Network.carries(self, budget: Budget) -> Bool {
  @nodes.size >= budget.places.size
    and (every link in @links { link.flow < budget.flows.size })
    and every at, node in @nodes {
      node.role.has_its_flows(budget.places.size, budget.flows, @links, at)
    }
}

pub spec fn Role.has_its_flows(self, places: Int, flows: [Flow], links: [Link], node: Int) -> Bool {
  (into, out_of) = (flows_into(links, node), flows_out_of(links, node))
  match self {
    :place(place) => node == place
      and node < places
      and into == received_by(flows, place)
      and out_of == given_by(flows, place)
    :lane(flow) => node >= places and into == [flow] and out_of == [flow]
    :departure(flow) => node >= places and into == [flow] and out_of == []
    :arrival(flow) => node >= places and into == [] and out_of == [flow]
  }
}

// The water in one link, and in several.
pub spec fn volume_in(flows: [Flow], links: [Link], link: Int) -> Int {
  if links.get(link) is some(found) { volume_of(flows, found.flow) } else { 0 }
}

pub spec fn total_in(flows: [Flow], links: [Link], chosen: [Int]) -> Int {
  chosen.sum(link => volume_in(flows, links, link))
}

// The next six each list positions, of links or of flows, in their original order.
pub spec fn links_into(links: [Link], node: Int) -> [Int] {
  last = links.last() else return []
  links_into(links[..links.size - 1], node) + only_if(last.to == node, links.size - 1)
}

pub spec fn links_out_of(links: [Link], node: Int) -> [Int] {
  last = links.last() else return []
  links_out_of(links[..links.size - 1], node) + only_if(last.from == node, links.size - 1)
}

pub spec fn flows_into(links: [Link], node: Int) -> [Int] {
  last = links.last() else return []
  flows_into(links[..links.size - 1], node) + only_if(last.to == node, last.flow)
}

pub spec fn flows_out_of(links: [Link], node: Int) -> [Int] {
  last = links.last() else return []
  flows_out_of(links[..links.size - 1], node) + only_if(last.from == node, last.flow)
}

pub spec fn received_by(flows: [Flow], place: Int) -> [Int] {
  last = flows.last() else return []
  received_by(flows[..flows.size - 1], place) + only_if(last.to == place, flows.size - 1)
}

pub spec fn given_by(flows: [Flow], place: Int) -> [Int] {
  last = flows.last() else return []
  given_by(flows[..flows.size - 1], place) + only_if(last.from == place, flows.size - 1)
}

spec fn only_if(is_listed: Bool, item: Int) -> [Int] {
  if is_listed { [item] } else { [] }
}
