// Chooses each node's height, so that ribbons run as level as they can and no two nodes overlap.
import ./budget { Budget }
import ./network { Network, Role }
import ./scale { subpixels }
import ./station { Station }

const node_gap = 20 * subpixels
const sweeps = 60

// Returns the top of each node's water, in subpixels below the highest thing that's drawn.
pub fn tops(budget: Budget, network: Network, stations: [Station]) -> List<Int> {
  claim result.size == stations.size

  columns = network.columns.map(column => pack(budget, network, stations, column))
  pulls = find_pulls(network, stations)
  var placed = List.filled(stations.size, 0)
  for column in columns {
    for slot in column {
      placed[slot.node] = slot.offset - column[column.size - 1].offset / 2
    }
  }

  for _ in 0..sweeps {
    for column in reverse columns { relax(column, pulls, edit placed) }
    for column in columns { relax(column, pulls, edit placed) }
  }

  highest = List.filled_by(placed.size, node => placed[node] - stations[node].overhang().0).min()
    else panic("a network has nodes")
  placed.map(top => top - highest)
}

// Where a node is when its column is packed tight. One that's joined stays against the one above.
type Slot { node: Size, offset: Int, is_joined: Bool }

fn pack(budget: Budget, network: Network, stations: [Station], column: [Size]) -> List<Slot> {
  var slots = List<Slot>(), offset = 0
  for rank, node in column {
    is_joined = rank > 0
      and run_together(budget, network.nodes[column[rank - 1]].role, network.nodes[node].role)
    (above, below) = stations[node].overhang()
    if not is_joined { offset += node_gap + above }
    slots.push(Slot { node, offset, is_joined })
    offset += stations[node].thickness() + below
  }

  slots
}

// Long ribbons with the same giver or the same receiver pass through a column side by side.
fn run_together(budget: Budget, upper: Role, lower: Role) -> Bool {
  (:lane(first), :lane(second)) = (upper, lower) else return false
  budget.flows[first].from == budget.flows[second].from
    or budget.flows[first].to == budget.flows[second].to
}

// A link is level when its node's top is `drop` below the top of the `other` node.
type Pull { other: Size, drop: Int, weight: F64 }

// Thick ribbons pull hardest, which keeps the main river straight.
fn find_pulls(network: Network, stations: [Station]) -> List<List<Pull>> {
  var starts = List.filled(network.links.size, 0), pulls = List.filled(stations.size, List<Pull>())
  for at, node in network.nodes {
    for rank, link in node.leaving { starts[link] = stations[at].leaving[rank] }
  }

  for to, node in network.nodes {
    edges = stations[to].entering
    for rank, link in node.entering {
      from = network.links[link].from
      drop = starts[link] - edges[rank]
      weight = F64(edges[rank + 1] - edges[rank] + subpixels)
      pulls[to].push(Pull { other: from, drop, weight })
      pulls[from].push(Pull { other: to, drop: -drop, weight })
    }
  }

  pulls
}

// Consecutive slots that move as one. `moment` adds up each pull's weight times the shift it wants.
type Block { first: Size, end: Size, moment: F64 = 0.0, weight: F64 = 0.0 }

fn Block.pull(edit self, shift: Int, weight: F64) {
  @moment += F64(shift) * weight
  @weight += weight
}

fn Block.shift(self) -> Int {
  (@moment / @weight).round().to_int() else panic("a block has weight")
}

// Moves a column's nodes to where their links pull them. Neighbors that would collide are merged
// into a block, which gives the least-squares answer (the "pool adjacent violators" algorithm).
fn relax(column: [Slot], pulls: [List<Pull>], edit placed: [Int]) {
  var blocks = List<Block>()
  for rank, slot in column {
    var block = Block { first: rank, end: rank + 1 }
    if pulls[slot.node].is_empty() { block.pull(-slot.offset, 1.0) }
    for pull in pulls[slot.node] {
      block.pull(placed[pull.other] + pull.drop - slot.offset, pull.weight)
    }

    while blocks.last() is some(upper)
        and (column[block.first].is_joined or upper.shift() > block.shift()) {
      block.first = upper.first
      block.moment += upper.moment
      block.weight += upper.weight
      _ = blocks.pop()
    }

    blocks.push(block)
  }

  for block in blocks {
    for slot in column[block.first..block.end] { placed[slot.node] = slot.offset + block.shift() }
  }
}
