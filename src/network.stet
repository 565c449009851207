// Arranges a budget's places in columns, so that all water moves from left to right.
import graph { Graph }
import ./budget { Budget }

// A place holds its position in the budget's places, and the others hold that of their flow.
pub type Role =
  | place(Size)
  | lane(Size)       // where a long flow passes through a column
  | departure(Size)  // where a return flow leaves the picture
  | arrival(Size)    // where it comes back in

// `entering` and `leaving` are the node's links, from top to bottom.
pub data Node { role: Role, column: Size, entering: List<Size> = [], leaving: List<Size> = [] }

// The part of a flow that joins a node to one in the next column.
pub data Link { from: Size, to: Size, flow: Size }

// Each column lists its nodes from top to bottom. The first nodes are the budget's places.
pub data Network { nodes: List<Node> = [], links: List<Link> = [], columns: List<List<Size>> = [] }

pub fn build(budget: Budget) -> Network {
  var roles: List<Role> = List.filled_by(budget.places.size, at => Role.place(at))
  var spans = List<Link>()  // Unlike the finished links, these may skip columns.
  is_return = find_returns(budget)
  for at, flow in budget.flows {
    if is_return[at] {
      spans.push(Link { from: flow.from, to: roles.size, flow: at })
      spans.push(Link { from: roles.size + 1, to: flow.to, flow: at })
      roles.extend([Role.departure(at), Role.arrival(at)])
    } else {
      spans.push(Link { from: flow.from, to: flow.to, flow: at })
    }
  }

  columns = assign_columns(graph_of(roles.size, spans.map(span => (Int(span.from), Int(span.to)))))
  var network = Network {}
  for at, role in roles { _ = network.add_node(role, columns[at]) }
  for span in spans { network.add_span(span) }
  network
}

fn graph_of(node_count: Size, edges: [(Int, Int)]) -> Graph {
  Graph.from_edges(node_count, edges) else panic("a flow joins two of the budget's places")
}

// Says of each flow whether it closes a loop with the ordinary flows that are listed before it.
fn find_returns(budget: Budget) -> List<Bool> {
  edges = budget.flows.map(flow => (Int(flow.from), Int(flow.to)))
  components = graph_of(budget.places.size, edges).strongly_connected_components()
  var onward = List.filled(budget.places.size, List<Int>())
  edges.map(((from, to)) => {
    if components.labels[from] != components.labels[to] { return false }
    closes_loop = graph.first_reachable([to], at => at == from, at => onward[at]) is not none
    if not closes_loop { onward[from].push(to) }
    closes_loop
  })
}

// Puts each node just after the last that feeds it, and each head just before the first that it
// feeds. A tributary therefore starts near the reach that it joins, and not at the left margin.
fn assign_columns(downstream: Graph) -> List<Int> {
  upstream = downstream.reversed()
  mouths_first = downstream.reverse_toposort() catch _ { panic("every loop has been cut") }
  heads_first = mouths_first.reversed()
  var columns = List.filled(mouths_first.size, 0)
  follow_feeders(upstream, heads_first, edit columns)

  // A dead end that has only one feeder will follow it, and so needn't hold it back.
  for node in mouths_first {
    anchored = downstream.successors(node).filter(next => {
      upstream.successors(next).size > 1 or not downstream.successors(next).is_empty()
    })

    move_before(node, anchored, edit columns)
  }

  follow_feeders(upstream, heads_first, edit columns)
  for node in heads_first {
    if upstream.successors(node).is_empty() {
      move_before(node, downstream.successors(node), edit columns)
    }
  }

  columns
}

fn follow_feeders(upstream: Graph, heads_first: [u32], edit columns: [Int]) {
  for node in heads_first {
    last = upstream.successors(node).map(feeder => columns[feeder]).max() else continue
    columns[node] = last + 1
  }
}

fn move_before(node: Size, others: [u32], edit columns: [Int]) {
  if others.map(other => columns[other]).min() is some(first) { columns[node] = first - 1 }
}

fn Network.add_node(edit self, role: Role, column: Size) -> Size {
  node = @nodes.size
  while @columns.size <= column { @columns.push([]) }
  @columns[column].push(node)
  @nodes.push(Node { role, column })
  node
}

// Adds a lane in each column that the span skips, and the links that join them.
fn Network.add_span(edit self, span: Link) {
  var from = span.from
  for column in @nodes[span.from].column + 1..@nodes[span.to].column {
    lane = @add_node(:lane(span.flow), column)
    @add_link(Link { from, to: lane, flow: span.flow })
    from = lane
  }

  @add_link(Link { ..span, from })
}

fn Network.add_link(edit self, link: Link) {
  @nodes[link.from].leaving.push(@links.size)
  @nodes[link.to].entering.push(@links.size)
  @links.push(link)
}
