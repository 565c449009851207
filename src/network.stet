// Arranges a budget's places in columns, so that all water moves from left to right.
part proofs/network

import graph { Graph }
import ./balance { given, received }
import ./budget { Budget, Flow, volume_of }

// A place holds its position in the budget's places, and the others hold that of their flow.
pub type Role =
  | place(Size)
  | lane(Size)       // where a long flow passes through a column
  | departure(Size)  // where a return flow leaves the picture
  | arrival(Size)    // where it comes back in

// `entering` and `leaving` are the node's links, from top to bottom.
pub data Node { role: Role, column: Size, entering: List<Size> = [], leaving: List<Size> = [] }

// The part of a flow that joins a node to one in the next column, or in an outline to any later
// one.
pub data Link { from: Size, to: Size, flow: Size }

// Each column lists its nodes from top to bottom. The first nodes are the budget's places.
pub data Network { nodes: List<Node> = [], links: List<Link> = [], columns: List<List<Size>> = [] }

pub data TooWide {}

// Returns a network with no lanes. It's only as large as the budget, while the lanes may be as many
// as the flows times the columns. It may fail, but only if it would have more than `max_columns`.
pub fn outline(budget: Budget, max_columns: Int) -> Network {
  proved require budget.is_well_formed()
  claim if succeeds { result.is_wired() and result.carries(budget) }

  var roles: List<Role> = List.filled_by(budget.places.size, at => Role.place(at))
  var spans = List<Link>()
  is_return = find_returns(budget, max_columns)
  for at, flow in budget.flows {
    invariant roles.size >= budget.places.size
    invariant every span in spans {
      span.from < roles.size and span.to < roles.size and span.flow < at
    }

    invariant every node, role in roles {
      role.has_its_flows(budget.places.size, budget.flows[..at], spans, node)
    }

    proof unlinked(spans, roles.size)
    proof unlinked(spans, roles.size + 1)
    if is_return[at] {
      spans.push(Link { from: flow.from, to: roles.size, flow: at })
      spans.push(Link { from: roles.size + 1, to: flow.to, flow: at })
      roles.extend([Role.departure(at), Role.arrival(at)])
    } else {
      spans.push(Link { from: flow.from, to: flow.to, flow: at })
    }
  }

  columns = assign_columns(graph_of(roles.size, spans.map(span => (Int(span.from), Int(span.to)))))
  var network = Network {}
  for at, role in roles {
    invariant network.is_wired() and network.links == [] and network.nodes.size == at
    invariant every done, node in network.nodes { node.role == roles[done] }

    _ = network.add_node(role, columns[at])
  }

  for done, span in spans {
    invariant network.is_wired() and network.links == spans[..done]
    invariant network.nodes.size == roles.size
    invariant every at, node in network.nodes { node.role == roles[at] }

    network.add_link(span)
  }

  network
}

// Returns the finished network, in which a long flow has a lane in each column that it passes.
pub fn with_lanes(budget: Budget, sketch: Network) -> Network {
  proved require sketch.is_wired() and sketch.carries(budget)
  claim result.is_wired() and result.carries(budget)

  var network = Network {}
  for at, node in sketch.nodes {
    invariant network.is_wired() and network.links == [] and network.nodes.size == at
    invariant every done, added in network.nodes { added.role == sketch.nodes[done].role }

    _ = network.add_node(node.role, node.column)
  }

  for done, span in sketch.links {
    invariant every at, node in sketch.nodes {
      network.nodes[at].role == node.role
        and flows_into(network.links, at) == flows_into(sketch.links[..done], at)
        and flows_out_of(network.links, at) == flows_out_of(sketch.links[..done], at)
    }

    invariant every at in sketch.nodes.size..network.nodes.size {
      network.nodes[at].role is :lane(flow)
        and flows_into(network.links, at) == [flow]
        and flows_out_of(network.links, at) == [flow]
    }

    network.add_span(span)
  }

  network
}

fn graph_of(node_count: Size, edges: [(Int, Int)]) -> Graph {
  Graph.from_edges(node_count, edges) else panic("a flow joins two of the budget's places")
}

// Says of each flow whether it closes a loop with the uncut flows that are considered before it.
// They're considered from the largest to the smallest, and equal ones in the budget's order.
fn find_returns(budget: Budget, max_columns: Int) -> List<Bool> {
  edges = budget.flows.map(flow => (Int(flow.from), Int(flow.to)))
  components = graph_of(budget.places.size, edges).strongly_connected_components()
  var uncut = Routes.new(budget.places.size)
  var is_return = List.filled(edges.size, false)
  for flow in List.filled_by(edges.size, at => at).sorted_by(at => -budget.flows[at].volume) {
    (from, to) = edges[flow]
    if components.labels[from] != components.labels[to] { continue }
    is_return[flow] = uncut.leads(to, from, max_columns)
    if not is_return[flow] { uncut.onward[from].push(to) }
  }

  is_return
}

// The places that each one flows to, and the number of the last search that came to each.
type Routes { onward: List<List<Int>>, seen_by: List<Int>, searches: Int = 0 }

fn Routes.new(places: Size) -> Routes {
  Routes { onward: List.filled(places, List<Int>()), seen_by: List.filled(places, 0) }
}

// Says whether water gets from one place to another. Each step takes a column, so a search needn't
// go beyond `max_columns`, as it otherwise might for every reach of a very long river.
fn Routes.leads(edit self, start: Int, goal: Int, max_columns: Int) -> Bool {
  @searches += 1
  var queue: List<(Int, Int)> = [(start, 1)], done = 0
  while queue.get(done) is some((place, columns)) {
    if place == goal { return true }
    if columns > max_columns { fail TooWide {} }
    for next in @onward[place] {
      if replace(edit @seen_by[next], @searches) != @searches { queue.push((next, columns + 1)) }
    }

    done += 1
  }

  false
}

// Puts each node just after the last that feeds it, and each head just before the first that it
// feeds. A tributary therefore starts near the reach that it joins, and not at the left margin.
fn assign_columns(downstream: Graph) -> List<Int> {
  upstream = downstream.reversed()
  mouths_first = downstream.reverse_toposort() catch _ { panic("every loop has been cut") }
  heads_first = mouths_first.reversed()
  var columns = List.filled(mouths_first.size, 0)
  follow_feeders(upstream, heads_first, edit columns)

  // A dead end that has only one feeder will follow it, and so needn't hold it back.
  for node in mouths_first {
    anchored = downstream.successors(node).filter(next => {
      upstream.successors(next).size > 1 or not downstream.successors(next).is_empty()
    })

    move_before(node, anchored, edit columns)
  }

  follow_feeders(upstream, heads_first, edit columns)
  for node in heads_first {
    if upstream.successors(node).is_empty() {
      move_before(node, downstream.successors(node), edit columns)
    }
  }

  columns
}

fn follow_feeders(upstream: Graph, heads_first: [u32], edit columns: [Int]) {
  for node in heads_first {
    last = upstream.successors(node).map(feeder => columns[feeder]).max() else continue
    columns[node] = last + 1
  }
}

fn move_before(node: Size, others: [u32], edit columns: [Int]) {
  if others.map(other => columns[other]).min() is some(first) { columns[node] = first - 1 }
}

fn Network.add_node(edit self, role: Role, column: Size) -> Size {
  proved require @is_wired()
  claim result == (old @nodes).size
    and @nodes == old @nodes + [Node { role, column }]
    and @links == old @links
  claim @is_wired() and flows_into(@links, result) == [] and flows_out_of(@links, result) == []

  node = @nodes.size
  proof unlinked(@links, node)
  while @columns.size <= column { @columns.push([]) }
  @columns[column].push(node)
  @nodes.push(Node { role, column })
  node
}

// Adds a lane in each column that the span skips, and the links that join them.
fn Network.add_span(edit self, span: Link) {
  proved require @is_wired() and span.from < @nodes.size and span.to < @nodes.size
  claim @is_wired() and @nodes.size >= (old @nodes).size
  claim every link in @links { link.flow == span.flow or (old @links).has(link) }
  claim every at, node in old @nodes {
    @nodes[at].role == node.role
      and flows_into(@links, at) == flows_into(old @links, at) + only_if(span.to == at, span.flow)
      and flows_out_of(@links, at)
        == flows_out_of(old @links, at) + only_if(span.from == at, span.flow)
  }

  claim every at in (old @nodes).size..@nodes.size {
    @nodes[at].role == :lane(span.flow)
      and flows_into(@links, at) == [span.flow]
      and flows_out_of(@links, at) == [span.flow]
  }

  var from = span.from
  for column in @nodes[span.from].column + 1..@nodes[span.to].column {
    invariant @is_wired() and @nodes.size >= (old @nodes).size and from < @nodes.size
    invariant every at, node in old @nodes {
      @nodes[at].role == node.role
        and flows_into(@links, at) == flows_into(old @links, at)
        and flows_out_of(@links, at) + only_if(from == at, span.flow)
          == flows_out_of(old @links, at) + only_if(span.from == at, span.flow)
    }

    invariant every at in (old @nodes).size..@nodes.size {
      @nodes[at].role == :lane(span.flow)
        and flows_into(@links, at) == [span.flow]
        and flows_out_of(@links, at) + only_if(from == at, span.flow) == [span.flow]
    }

    lane = @add_node(:lane(span.flow), column)
    @add_link(Link { from, to: lane, flow: span.flow })
    from = lane
  }

  @add_link(Link { ..span, from })
}

fn Network.add_link(edit self, link: Link) {
  proved require @is_wired()
  claim @links == old @links + [link] and @nodes.size == (old @nodes).size
  claim every at, node in @nodes {
    node.role == (old @nodes)[at].role
      and flows_into(@links, at) == flows_into(old @links, at) + only_if(link.to == at, link.flow)
      and flows_out_of(@links, at)
        == flows_out_of(old @links, at) + only_if(link.from == at, link.flow)
  }

  claim @is_wired()

  @nodes[link.from].leaving.push(@links.size)
  @nodes[link.to].entering.push(@links.size)
  @links.push(link)
}

// Says whether each node lists just the links that end or start at it, and each of them once.
pub spec fn Network.is_wired(self) -> Bool {
  (every link in @links { link.from < @nodes.size and link.to < @nodes.size })
    and every at, node in @nodes {
      is_permutation(node.entering, links_into(@links, at))
        and is_permutation(node.leaving, links_out_of(@links, at))
    }
}

// Says whether the links at each node carry just the flows that belong there, each of them once.
pub spec fn Network.carries(self, budget: Budget) -> Bool {
  @nodes.size >= budget.places.size
    and (every link in @links { link.flow < budget.flows.size })
    and every at, node in @nodes {
      node.role.has_its_flows(budget.places.size, budget.flows, @links, at)
    }
}

pub spec fn Role.has_its_flows(self, places: Int, flows: [Flow], links: [Link], node: Int) -> Bool {
  (into, out_of) = (flows_into(links, node), flows_out_of(links, node))
  match self {
    :place(place) => node == place
      and node < places
      and into == received_by(flows, place)
      and out_of == given_by(flows, place)
    :lane(flow) => node >= places and into == [flow] and out_of == [flow]
    :departure(flow) => node >= places and into == [flow] and out_of == []
    :arrival(flow) => node >= places and into == [] and out_of == [flow]
  }
}

// The water in one link, and in several.
pub spec fn volume_in(flows: [Flow], links: [Link], link: Int) -> Int {
  if links.get(link) is some(found) { volume_of(flows, found.flow) } else { 0 }
}

pub spec fn total_in(flows: [Flow], links: [Link], chosen: [Int]) -> Int {
  chosen.sum(link => volume_in(flows, links, link))
}

// The next six each list positions, of links or of flows, in their original order.
pub spec fn links_into(links: [Link], node: Int) -> [Int] {
  last = links.last() else return []
  links_into(links[..links.size - 1], node) + only_if(last.to == node, links.size - 1)
}

pub spec fn links_out_of(links: [Link], node: Int) -> [Int] {
  last = links.last() else return []
  links_out_of(links[..links.size - 1], node) + only_if(last.from == node, links.size - 1)
}

pub spec fn flows_into(links: [Link], node: Int) -> [Int] {
  last = links.last() else return []
  flows_into(links[..links.size - 1], node) + only_if(last.to == node, last.flow)
}

pub spec fn flows_out_of(links: [Link], node: Int) -> [Int] {
  last = links.last() else return []
  flows_out_of(links[..links.size - 1], node) + only_if(last.from == node, last.flow)
}

pub spec fn received_by(flows: [Flow], place: Int) -> [Int] {
  last = flows.last() else return []
  received_by(flows[..flows.size - 1], place) + only_if(last.to == place, flows.size - 1)
}

pub spec fn given_by(flows: [Flow], place: Int) -> [Int] {
  last = flows.last() else return []
  given_by(flows[..flows.size - 1], place) + only_if(last.from == place, flows.size - 1)
}

spec fn only_if(is_listed: Bool, item: Int) -> [Int] {
  if is_listed { [item] } else { [] }
}
