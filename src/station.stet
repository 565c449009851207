// Works out what's drawn at each node of the network, and how much room that takes.
import ./balance { Account, Face, volume_at }
import ./basin { Basin }
import ./budget { Budget, Volume }
import ./node_labels { Labels, label_gap }
import ./network as networks { Network, Node, total_in }
import ./scale { Scale, exact_thickness, stack, subpixels }

// `entering` and `leaving` are the edges of the node's links, its storage and its other stub, in
// subpixels from the top of its water. Either stub may be empty.
pub data Station { entering: List<Int>, leaving: List<Int>, account: Account, labels: Labels }

pub fn build(basin: Basin, network: Network) -> List<Station> {
  proved require network.is_wired() and network.carries(basin.budget)
  claim result.size == network.nodes.size
  claim every at, station in result {
    station.is_for(network.nodes[at], basin.budget, basin.scale, network)
  }

  List.filled_by(network.nodes.size, at => station_at(at, basin, network))
}

fn station_at(at: Size, basin: Basin, network: Network) -> Station {
  proved require network.is_wired() and network.carries(basin.budget)
  claim result.is_for(network.nodes[at], basin.budget, basin.scale, network)

  Basin { budget, accounts, scale, .. } = basin
  node = network.nodes[at]
  entering = volumes(budget, network, node.entering)
  leaving = volumes(budget, network, node.leaving)
  account = if node.role is :place(place) {
    accounts[place]
  } else {
    Account { inflow: entering.sum(), outflow: leaving.sum() }
  }

  proof networks.totals_at(network, budget, at)
  Station {
    entering: stack_face(scale, entering, account, :entering),
    leaving: stack_face(scale, leaving, account, :leaving),
    account,
    labels: Labels.of(basin, node.role, node.entering.is_empty(), node.leaving.is_empty()),
  }
}

fn volumes(budget: Budget, network: Network, links: [Size]) -> List<Volume> {
  claim result.size == links.size
  claim every count in 0..=links.size {
    result[..count].sum() == total_in(budget.flows, network.links, links[..count])
  }

  links.map(link => budget.flows[network.links[link].flow].volume)
}

// Stacks one face's flows, its storage and its other stub.
fn stack_face(scale: Scale, flows: [Volume], account: Account, face: Face) -> List<Int> {
  spec stored = account.volume(if face == :entering { :from_storage } else { :to_storage })
  spec other = if face == :entering {
    account.made_up_entering()
  } else {
    account.made_up_leaving()
  }

  claim result.size == flows.size + 3
  claim every rank in 0..=flows.size { result[rank] == exact_thickness(scale, flows[..rank].sum()) }
  claim result[flows.size + 1] == exact_thickness(scale, flows.sum() + stored)
  claim result[flows.size + 2] == exact_thickness(scale, flows.sum() + stored + other)

  stack(scale, flows + [volume_at(account.storage, face), volume_at(account.difference, face)])
}

// Says whether it has a node's own account, and stacks that node's own links and stubs to scale.
pub spec fn Station.is_for(
  self,
  node: Node,
  budget: Budget,
  scale: Scale,
  network: Network,
) -> Bool {
  @account.inflow == total_in(budget.flows, network.links, node.entering)
    and @account.outflow == total_in(budget.flows, network.links, node.leaving)
    and (match node.role {
      :place(place) => @account.is_of(budget, place)
      :lane(_) => @account.has_no_stub() and @account.inflow == @account.outflow
      :departure(_) | :arrival(_) => @account.has_no_stub()
    })
    and is_stack(
      @entering,
      node.entering,
      @account.volume(:from_storage),
      @account.made_up_entering(),
      budget,
      scale,
      network,
    )
    and is_stack(
      @leaving,
      node.leaving,
      @account.volume(:to_storage),
      @account.made_up_leaving(),
      budget,
      scale,
      network,
    )
}

// Each edge is at the thickness of all the water above it.
pub spec fn is_stack(
  edges: [Int],
  links: [Size],
  stored: Int,
  stub: Int,
  budget: Budget,
  scale: Scale,
  network: Network,
) -> Bool {
  flowing = total_in(budget.flows, network.links, links)
  edges.size == links.size + 3
    and edges[links.size + 1] == exact_thickness(scale, flowing + stored)
    and edges[links.size + 2] == exact_thickness(scale, flowing + stored + stub)
    and every rank in 0..=links.size {
      edges[rank] == exact_thickness(scale, total_in(budget.flows, network.links, links[..rank]))
    }
}

// In subpixels.
pub fn Station.thickness(self) -> Int {
  max(@entering[@entering.size - 1], @leaving[@leaving.size - 1])
}

// Returns how far the labels reach above and below the water, in subpixels.
pub fn Station.overhang(self) -> (Int, Int) {
  if @labels.side == :above {
    return ((@labels.name.height() + label_gap) * subpixels, @labels.stubs.height() * subpixels)
  }

  excess = max(@labels.name.height() * subpixels - @thickness(), 0)
  (excess / 2, excess / 2)
}
