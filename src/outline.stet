// Cuts a budget's loops and arranges its places in columns, so that all water moves from left to
// right.
import graph { Graph }
import ./budget { Budget }
import ./network { Link, Role, unlinked }

// A place, or a loose end of a flow that's cut. No flow enters a head, and none leaves a mouth.
pub data OutlineNode { role: Role, column: Size, is_head: Bool, is_mouth: Bool }

// What a network is made from. It has no lanes, so its links may skip columns. That keeps it as
// small as the budget, while the lanes may be as many as the flows times the columns.
pub data Outline { nodes: List<OutlineNode>, links: List<Link> }

// This may give up and return none, but only if there would be more than `max_columns`.
pub fn Outline.of(budget: Budget, max_columns: Int) -> Outline? {
  proved require budget.is_well_formed()
  claim if result is some(outline) { outline.carries(budget) }

  var roles: List<Role> = List.filled_by(budget.places.size, at => Role.place(at))
  var links = List<Link>()
  is_return = try find_returns(budget, max_columns)
  for at, flow in budget.flows {
    invariant every node, role in roles {
      role.has_its_flows(budget.places.size, budget.flows[..at], links, node)
    }

    proof unlinked(links, roles.size)
    proof unlinked(links, roles.size + 1)
    if is_return[at] {
      links.push(Link { from: flow.from, to: roles.size, flow: at })
      links.push(Link { from: roles.size + 1, to: flow.to, flow: at })
      roles.extend([Role.departure(at), Role.arrival(at)])
    } else {
      links.push(Link { from: flow.from, to: flow.to, flow: at })
    }
  }

  downstream = graph_of(roles.size, links.map(link => (Int(link.from), Int(link.to))))
  upstream = downstream.reversed()
  columns = assign_columns(downstream, upstream)
  nodes = List.filled_by(roles.size, at => OutlineNode {
    role: roles[at],
    column: columns[at],
    is_head: upstream.successors(at).is_empty(),
    is_mouth: downstream.successors(at).is_empty(),
  })

  Outline { nodes, links }
}

// Returns the nodes of each column, from left to right.
pub fn Outline.columns(self) -> List<List<OutlineNode>> {
  var columns = List<List<OutlineNode>>()
  for node in @nodes {
    while columns.size <= node.column { columns.push([]) }
    columns[node.column].push(node)
  }

  columns
}

fn graph_of(node_count: Size, edges: [(Int, Int)]) -> Graph {
  Graph.from_edges(node_count, edges) else panic("a flow joins two of the budget's places")
}

// Says of each flow whether it closes a loop with the uncut flows that are considered before it.
// They're considered from the largest to the smallest, and equal ones in the budget's order.
//
// Returns none if it meets a chain of uncut flows through more than `max_columns` places. Those
// flows stay uncut, so each of the places would need a column of its own.
fn find_returns(budget: Budget, max_columns: Int) -> List<Bool>? {
  edges = budget.flows.map(flow => (Int(flow.from), Int(flow.to)))
  components = graph_of(budget.places.size, edges).strongly_connected_components()
  var uncut = Routes.new(budget.places.size)
  var is_return = List.filled(edges.size, false)
  for flow in List.filled_by(edges.size, at => at).sorted_by(at => -budget.flows[at].volume) {
    (from, to) = edges[flow]
    if components.labels[from] != components.labels[to] { continue }
    match uncut.search(to, from, max_columns) {
      :reached => is_return[flow] = true
      :unreachable => uncut.onward[from].push(to)
      :chain_too_long => return none
    }
  }

  is_return
}

// The places that each one flows to, and the number of the last search that came to each.
type Routes { onward: List<List<Int>>, seen_by: List<Int>, searches: Int = 0 }

fn Routes.new(places: Size) -> Routes {
  Routes { onward: List.filled(places, List<Int>()), seen_by: List.filled(places, 0) }
}

type SearchResult = reached | unreachable | chain_too_long

// Follows the water from one place, looking for another. It stops at a chain of over `max_places`,
// or it might run the whole length of a very long river for each of its reaches.
fn Routes.search(edit self, start: Int, goal: Int, max_places: Int) -> SearchResult {
  @searches += 1
  var queue: List<(Int, Int)> = [(start, 1)], done = 0
  while queue.get(done) is some((place, chain)) {
    if place == goal { return :reached }
    if chain > max_places { return :chain_too_long }
    for next in @onward[place] {
      if replace(edit @seen_by[next], @searches) != @searches { queue.push((next, chain + 1)) }
    }

    done += 1
  }

  :unreachable
}

// Puts each node just after the last that feeds it, and each head just before the first that it
// feeds. A tributary therefore starts near the reach that it joins, and not at the left margin.
fn assign_columns(downstream: Graph, upstream: Graph) -> List<Int> {
  mouths_first = downstream.reverse_toposort() catch _ { panic("every loop has been cut") }
  heads_first = mouths_first.reversed()
  var columns = List.filled(mouths_first.size, 0)
  follow_feeders(upstream, heads_first, edit columns)

  // A dead end that has only one feeder will follow it, and so needn't hold it back.
  for node in mouths_first {
    anchored = downstream.successors(node).filter(next => {
      upstream.successors(next).size > 1 or not downstream.successors(next).is_empty()
    })

    move_before(node, anchored, edit columns)
  }

  follow_feeders(upstream, heads_first, edit columns)
  for node in heads_first {
    if upstream.successors(node).is_empty() {
      move_before(node, downstream.successors(node), edit columns)
    }
  }

  columns
}

fn follow_feeders(upstream: Graph, heads_first: [u32], edit columns: [Int]) {
  for node in heads_first {
    last = upstream.successors(node).map(feeder => columns[feeder]).max() else continue
    columns[node] = last + 1
  }
}

fn move_before(node: Size, others: [u32], edit columns: [Int]) {
  if others.map(other => columns[other]).min() is some(first) { columns[node] = first - 1 }
}

// Says whether the links at each node carry just the flows that belong there, each of them once.
pub spec fn Outline.carries(self, budget: Budget) -> Bool {
  @nodes.size >= budget.places.size
    and (every link in @links {
      link.from < @nodes.size and link.to < @nodes.size and link.flow < budget.flows.size
    })
    and every at, node in @nodes {
      node.role.has_its_flows(budget.places.size, budget.flows, @links, at)
    }
}
