// The words at a node, and how wide they make it. Neither depends on where its ribbons lie.
import ./balance { Account, Stub }
import ./basin { Basin }
import ./budget { Budget, Flow, Volume }
import ./label { Label, Style }
import ./network { Role }
import ./tolerance { Tolerance, stubs_to_remark }

// These are in pixels.
pub const bar_width = 8
pub const stub_length = 48
pub const label_gap = 4
const wrap_width = 150
const long_wrap_width = 240  // Some captions are longer, and a number should keep its unit.

pub type LabelSide = left | above | right

// `name` has the node's name and its volume, and lies on that `side` of its bar. `stubs` lies
// below.
pub data Labels { name: Label = Label {}, side: LabelSide = :above, stubs: Label = Label {} }

// No flow enters a head, and none leaves a mouth.
pub fn Labels.of(basin: Basin, role: Role, is_head: Bool, is_mouth: Bool) -> Labels {
  budget = basin.budget
  match role {
    :place(at) => {
      account = basin.accounts[at]
      Labels {
        name: name_label(budget, budget.places[at].name, :name, account.throughput()),
        side: free_side(account, is_head, is_mouth),
        stubs: stub_label(budget, account, basin.tolerance),
      }
    }
    :departure(at) => {
      Flow { to, volume, .. } = budget.flows[at]
      name = name_label(budget, "back to {budget.places[to].name}", :detail, volume)
      Labels { name, side: :right }
    }
    :arrival(at) => {
      Flow { from, volume, .. } = budget.flows[at]
      name = name_label(budget, "back from {budget.places[from].name}", :detail, volume)
      Labels { name, side: :left }
    }
    :lane(_) => Labels {}
  }
}

fn name_label(budget: Budget, name: Str, style: Style, volume: Volume) -> Label {
  Label {}.with_text(name, style, wrap_width).with_text(budget.amount(volume), :detail, wrap_width)
}

fn stub_label(budget: Budget, account: Account, tolerance: Tolerance?) -> Label {
  claim every stub in stubs_to_remark(account, tolerance) {
    every line in caption(budget, stub).lines { result.lines.has(line) }
  }

  Label { lines: stubs_to_remark(account, tolerance).flat_map(stub => caption(budget, stub).lines) }
}

fn caption(budget: Budget, stub: Stub) -> Label {
  words = "{stub.way.verb} {budget.amount(stub.volume)}"
  match stub.way {
    :from_storage | :to_storage | :discharged => Label {}.with_text(words, :detail, long_wrap_width)
    :supplied | :used => Label {}.with_text(words, :detail, wrap_width)
    :gain | :loss =>
      Label {}.with_text("unaccounted", :warning, wrap_width).with_text(words, :warning, wrap_width)
  }
}

// A label goes on a side that has no water, or else above. Only then is there room for stubs.
fn free_side(account: Account, is_head: Bool, is_mouth: Bool) -> LabelSide {
  if not account.stubs().is_empty() { return :above }
  if is_mouth { :right } else if is_head { :left } else { :above }
}

// Returns the pixels that the node takes, with its bar and its stubs.
pub fn Labels.width(self) -> Int {
  if @side != :above { return bar_width + label_gap + @name.width() + label_gap }
  max(max(@name.width(), @stubs.width()), 2 * stub_length + bar_width) + 2 * label_gap
}
