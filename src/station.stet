// Works out what's drawn at each node of the network, and how much room that takes.
import ./balance { Account, Face, Stub, volume_at }
import ./basin { Basin }
import ./budget { Budget, Volume }
import ./label { Label }
import ./network as networks { Network, Node, total_in }
import ./scale { Scale, exact_thickness, stack, subpixels }
import ./tolerance { Tolerance, stubs_to_remark }

// These are in pixels.
pub const bar_width = 8
pub const stub_length = 48
pub const label_gap = 4
const wrap_width = 150
const long_wrap_width = 240  // Some captions are longer, and a number should keep its unit.

pub type LabelSide = left | above | right

// `entering` and `leaving` are the edges of the node's links, its storage and its other stub, in
// subpixels from the top of its water. Either stub may be empty.
pub data Station {
  entering: List<Int>,
  leaving: List<Int>,
  account: Account,
  label: Label,
  label_side: LabelSide,
  stub_label: Label,
}

pub fn build(basin: Basin, network: Network) -> List<Station> {
  proved require network.is_wired() and network.carries(basin.budget)
  claim result.size == network.nodes.size
  claim every at, station in result {
    station.is_for(network.nodes[at], basin.budget, basin.scale, network)
  }

  List.filled_by(network.nodes.size, at => station_at(at, basin, network))
}

pub fn station_at(at: Size, basin: Basin, network: Network) -> Station {
  proved require network.is_wired() and network.carries(basin.budget)
  claim result.is_for(network.nodes[at], basin.budget, basin.scale, network)

  Basin { budget, accounts, scale, tolerance } = basin
  node = network.nodes[at]
  entering = volumes(budget, network, node.entering)
  leaving = volumes(budget, network, node.leaving)
  account = if node.role is :place(place) {
    accounts[place]
  } else {
    Account { inflow: entering.sum(), outflow: leaving.sum() }
  }

  proof networks.totals_at(network, budget, at)
  Station {
    entering: stack_face(scale, entering, account, :entering),
    leaving: stack_face(scale, leaving, account, :leaving),
    account,
    label: name_label(budget, node, account),
    label_side: free_side(node, account),
    stub_label: stub_label(budget, account, tolerance),
  }
}

fn volumes(budget: Budget, network: Network, links: [Size]) -> List<Volume> {
  claim result.size == links.size
  claim every count in 0..=links.size {
    result[..count].sum() == total_in(budget.flows, network.links, links[..count])
  }

  links.map(link => budget.flows[network.links[link].flow].volume)
}

// Stacks one face's flows, its storage and its other stub.
fn stack_face(scale: Scale, flows: [Volume], account: Account, face: Face) -> List<Int> {
  spec stored = account.volume(if face == :entering { :from_storage } else { :to_storage })
  spec other = if face == :entering {
    account.made_up_entering()
  } else {
    account.made_up_leaving()
  }

  claim result.size == flows.size + 3
  claim every rank in 0..=flows.size { result[rank] == exact_thickness(scale, flows[..rank].sum()) }
  claim result[flows.size + 1] == exact_thickness(scale, flows.sum() + stored)
  claim result[flows.size + 2] == exact_thickness(scale, flows.sum() + stored + other)

  stack(scale, flows + [volume_at(account.storage, face), volume_at(account.difference, face)])
}

// Says whether it has a node's own account, and stacks that node's own links and stubs to scale.
pub spec fn Station.is_for(
  self,
  node: Node,
  budget: Budget,
  scale: Scale,
  network: Network,
) -> Bool {
  @account.inflow == total_in(budget.flows, network.links, node.entering)
    and @account.outflow == total_in(budget.flows, network.links, node.leaving)
    and (match node.role {
      :place(place) => @account.is_of(budget, place)
      :lane(_) => @account.has_no_stub() and @account.inflow == @account.outflow
      :departure(_) | :arrival(_) => @account.has_no_stub()
    })
    and is_stack(
      @entering,
      node.entering,
      @account.volume(:from_storage),
      @account.made_up_entering(),
      budget,
      scale,
      network,
    )
    and is_stack(
      @leaving,
      node.leaving,
      @account.volume(:to_storage),
      @account.made_up_leaving(),
      budget,
      scale,
      network,
    )
}

// Each edge is at the thickness of all the water above it.
pub spec fn is_stack(
  edges: [Int],
  links: [Size],
  stored: Int,
  stub: Int,
  budget: Budget,
  scale: Scale,
  network: Network,
) -> Bool {
  flowing = total_in(budget.flows, network.links, links)
  edges.size == links.size + 3
    and edges[links.size + 1] == exact_thickness(scale, flowing + stored)
    and edges[links.size + 2] == exact_thickness(scale, flowing + stored + stub)
    and every rank in 0..=links.size {
      edges[rank] == exact_thickness(scale, total_in(budget.flows, network.links, links[..rank]))
    }
}

fn name_label(budget: Budget, node: Node, account: Account) -> Label {
  name = match node.role {
    :place(at) => budget.places[at].name
    :departure(flow) => "back to {budget.places[budget.flows[flow].to].name}"
    :arrival(flow) => "back from {budget.places[budget.flows[flow].from].name}"
    :lane(_) => return Label {}
  }

  Label {}
    .with_text(name, if node.role is :place(_) { :name } else { :detail }, wrap_width)
    .with_text(budget.amount(account.throughput()), :detail, wrap_width)
}

fn stub_label(budget: Budget, account: Account, tolerance: Tolerance?) -> Label {
  claim every stub in stubs_to_remark(account, tolerance) {
    every line in caption(budget, stub).lines { result.lines.has(line) }
  }

  Label { lines: stubs_to_remark(account, tolerance).flat_map(stub => caption(budget, stub).lines) }
}

fn caption(budget: Budget, stub: Stub) -> Label {
  words = "{stub.way.verb} {budget.amount(stub.volume)}"
  match stub.way {
    :from_storage | :to_storage | :discharged => Label {}.with_text(words, :detail, long_wrap_width)
    :supplied | :used => Label {}.with_text(words, :detail, wrap_width)
    :gain | :loss =>
      Label {}.with_text("unaccounted", :warning, wrap_width).with_text(words, :warning, wrap_width)
  }
}

// A label goes on a side that has no water, or else above. Only then is there room for stubs.
fn free_side(node: Node, account: Account) -> LabelSide {
  if not account.stubs().is_empty() { return :above }
  if node.leaving.is_empty() { :right } else if node.entering.is_empty() { :left } else { :above }
}

// In subpixels.
pub fn Station.thickness(self) -> Int {
  max(@entering[@entering.size - 1], @leaving[@leaving.size - 1])
}

// In pixels.
pub fn Station.width(self) -> Int {
  if @label_side != :above { return bar_width + label_gap + @label.width() + label_gap }
  max(max(@label.width(), @stub_label.width()), 2 * stub_length + bar_width) + 2 * label_gap
}

// Returns how far the labels reach above and below the water, in subpixels.
pub fn Station.overhang(self) -> (Int, Int) {
  if @label_side == :above {
    return ((@label.height() + label_gap) * subpixels, @stub_label.height() * subpixels)
  }

  excess = max(@label.height() * subpixels - @thickness(), 0)
  (excess / 2, excess / 2)
}
