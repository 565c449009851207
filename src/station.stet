// Works out what's drawn at each node of the network, and how much room that takes.
import ./balance { Account }
import ./budget { Budget, Volume }
import ./label { Label }
import ./network { Network, Node }
import ./scale { Scale, stack, subpixels }

// These are in pixels.
pub const bar_width = 8
pub const stub_length = 48
pub const label_gap = 4
const wrap_width = 150

pub type LabelSide = left | above | right

// `entering` and `leaving` are the edges of the node's links and then of its stub, which may be
// empty, in subpixels from the top of its water.
pub data Station {
  entering: List<Int>,
  leaving: List<Int>,
  account: Account,
  label: Label,
  label_side: LabelSide,
  stub_label: Label,
}

pub fn build(budget: Budget, accounts: [Account], scale: Scale, network: Network) -> List<Station> {
  volumes = network.links.map(link => budget.flows[link.flow].volume)
  network.nodes.map(node => {
    entering: List<Volume> = node.entering.map(link => volumes[link])
    leaving: List<Volume> = node.leaving.map(link => volumes[link])
    account = if node.role is :place(at) {
      accounts[at]
    } else {
      Account { inflow: entering.sum(), outflow: leaving.sum(), gain: 0, loss: 0 }
    }

    Station {
      entering: stack(scale, entering + [account.gain]),
      leaving: stack(scale, leaving + [account.loss]),
      account,
      label: name_label(budget, node, account),
      label_side: free_side(node, account),
      stub_label: stub_label(budget, account),
    }
  })
}

fn name_label(budget: Budget, node: Node, account: Account) -> Label {
  name = match node.role {
    :place(at) => budget.places[at].name
    :departure(flow) => "back to {budget.places[budget.flows[flow].to].name}"
    :arrival(flow) => "back from {budget.places[budget.flows[flow].from].name}"
    :lane(_) => return Label {}
  }

  Label {}
    .with_text(name, if node.role is :place(_) { :name } else { :detail }, wrap_width)
    .with_text(budget.amount(account.throughput()), :detail, wrap_width)
}

fn stub_label(budget: Budget, account: Account) -> Label {
  volume = account.gain + account.loss
  if volume == 0 { return Label {} }
  way = if account.gain > 0 { "gain" } else { "loss" }
  Label {}
    .with_text("unaccounted", :warning, wrap_width)
    .with_text("{way} {budget.amount(volume)}", :warning, wrap_width)
}

// A label goes on a side that has no water, or else above.
fn free_side(node: Node, account: Account) -> LabelSide {
  if node.leaving.is_empty() and account.loss == 0 { return :right }
  if node.entering.is_empty() and account.gain == 0 { :left } else { :above }
}

// In subpixels.
pub fn Station.thickness(self) -> Int {
  max(@entering[@entering.size - 1], @leaving[@leaving.size - 1])
}

// In pixels.
pub fn Station.width(self) -> Int {
  if @label_side != :above { return bar_width + label_gap + @label.width() + label_gap }
  max(max(@label.width(), @stub_label.width()), 2 * stub_length + bar_width) + 2 * label_gap
}

// Returns how far the labels reach above and below the water, in subpixels.
pub fn Station.overhang(self) -> (Int, Int) {
  if @label_side == :above {
    return ((@label.height() + label_gap) * subpixels, @stub_label.height() * subpixels)
  }

  excess = max(@label.height() * subpixels - @thickness(), 0)
  (excess / 2, excess / 2)
}
