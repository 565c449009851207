// Orders each column's nodes, and each node's ribbons, to reduce crossings.
//
// Finding the fewest is NP-hard, so this is the usual search. It sweeps back and forth, sorting
// each column by where its nodes' neighbors are, and then swaps adjacent nodes where that helps.
import random
import ./network { Network, links_into, links_out_of }

// A search can get stuck, so it starts again from shuffled orders. The seed is fixed, so that a
// budget always gives the same picture.
const starts = 16
const seed = 1
const sweeps_per_start = 8
const swap_passes = 4

type Direction = upstream | downstream

pub fn reduce_crossings(edit network: Network) {
  proved require network.is_wired()
  claim network.is_wired() and is_rearranged(network, old network)

  var order = Order.of(network), rng = random.new(seed)
  var fewest = order.crossings()
  for sweep in 0..starts * sweeps_per_start {
    invariant network.nodes == old network.nodes and network.links == old network.links

    if fewest == 0 { break }
    if sweep > 0 and sweep % sweeps_per_start == 0 { order.shuffle(edit rng) }
    order.sweep(if sweep % 2 == 0 { :upstream } else { :downstream })
    crossings = order.crossings()
    if crossings < fewest {
      fewest = crossings
      network.columns = order.columns
    }
  }

  sort_links(edit network)
  prove every at, node in network.nodes {
    is_permutation(node.entering, links_into(network.links, at))
      and is_permutation(node.leaving, links_out_of(network.links, at))
  }
}

// Says whether two networks have the same links and nodes, however each node's links are stacked.
pub spec fn is_rearranged(after: Network, before: Network) -> Bool {
  after.links == before.links
    and after.nodes.size == before.nodes.size
    and every at, node in after.nodes {
      node.role == before.nodes[at].role
        and is_permutation(node.entering, before.nodes[at].entering)
        and is_permutation(node.leaving, before.nodes[at].leaving)
    }
}

// Ribbons that share a node don't cross if they're stacked in the order of their far ends.
fn sort_links(edit network: Network) {
  claim is_rearranged(network, old network)

  ranks = Order.of(network).ranks
  for edit node in network.nodes {
    node.entering.sort_by(link => ranks[network.links[link].from])
    node.leaving.sort_by(link => ranks[network.links[link].to])
  }
}

// An order that's being tried. `ranks` has each node's position in its column.
type Order {
  columns: List<List<Size>>,
  ranks: List<Int>,
  feeders: List<List<Size>>,
  receivers: List<List<Size>>,
}

fn Order.of(network: Network) -> Order {
  var order = Order {
    columns: network.columns,
    ranks: List.filled(network.nodes.size, 0),
    feeders: network.nodes.map(node => node.entering.map(link => network.links[link].from)),
    receivers: network.nodes.map(node => node.leaving.map(link => network.links[link].to)),
  }

  for column in 0..order.columns.size { order.update_ranks(column) }
  order
}

fn Order.neighbors(self, node: Size, direction: Direction) -> [Size] {
  match direction {
    :upstream => @feeders[node]
    :downstream => @receivers[node]
  }
}

fn Order.update_ranks(edit self, column: Size) {
  for rank, node in @columns[column] { @ranks[node] = rank }
}

fn Order.shuffle(edit self, edit rng: random.Rng) {
  for column in 0..@columns.size {
    rng.shuffle(edit @columns[column])
    @update_ranks(column)
  }
}

// Sorts each column by its neighbors in one direction, beginning at that end of the picture.
fn Order.sweep(edit self, direction: Direction) {
  count = @columns.size
  for step in 1..count {
    @sort_column(if direction == :upstream { step } else { count - 1 - step }, direction)
  }

  for _ in 0..swap_passes {
    var swaps = 0
    for column in 0..count { swaps += @swap_adjacent(column) }
    if swaps == 0 { break }
  }
}

// Sorts by the mean rank of each node's neighbors. A node with none that way stays where it is.
fn Order.sort_column(edit self, column: Size, direction: Direction) {
  var slots = List<Int>(), movers = List<(F64, Size)>()
  for rank, node in @columns[column] {
    others = @neighbors(node, direction)
    if others.is_empty() { continue }
    slots.push(rank)
    movers.push((F64(others.sum(other => @ranks[other])) / F64(others.size), node))
  }

  movers.sort_by(((mean, _)) => mean)
  for at, slot in slots { @columns[column][slot] = movers[at].1 }
  @update_ranks(column)
}

// Swaps adjacent nodes wherever that removes crossings, and returns how many swaps it made.
fn Order.swap_adjacent(edit self, column: Size) -> Int {
  var swaps = 0
  for rank in 1..@columns[column].size {
    (upper, lower) = (@columns[column][rank - 1], @columns[column][rank])
    if @swap_saving(upper, lower, :upstream) + @swap_saving(upper, lower, :downstream) > 0 {
      @columns[column].swap(rank - 1, rank)
      swaps += 1
    }
  }

  @update_ranks(column)
  swaps
}

fn Order.swap_saving(self, upper: Size, lower: Size, direction: Direction) -> Int {
  var saving = 0
  for first in @neighbors(upper, direction) {
    for second in @neighbors(lower, direction) { saving += (@ranks[first] - @ranks[second]).sign() }
  }

  saving
}

// Going down a column, a link crosses each one from an earlier node that ends below its own end.
fn Order.crossings(self) -> Int {
  var total = 0
  for column in 1..@columns.size {
    var ends = RankCounts.new(@columns[column].size)
    for node in @columns[column - 1] {
      for receiver in @receivers[node] { total += ends.count_after(@ranks[receiver]) }
      for receiver in @receivers[node] { ends.add(@ranks[receiver]) }
    }
  }

  total
}

// A Fenwick tree, which counts the ranks after a given one in logarithmic time.
type RankCounts { tree: List<Int> }

fn RankCounts.new(size: Size) -> RankCounts { RankCounts { tree: List.filled(size, 0) } }

fn RankCounts.add(edit self, rank: Int) {
  var at = rank
  while at > 0 {
    @tree[at] += 1
    at -= at & -at
  }
}

fn RankCounts.count_after(self, rank: Int) -> Int {
  var at = rank + 1, count = 0
  while at < @tree.size {
    count += @tree[at]
    at += at & -at
  }

  count
}
