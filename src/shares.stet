// The basin's water account: where its water came from, and who got what share.
part proofs/shares

import ./balance { Account, Stub, given, received, volume_at }
import ./basin { Basin }
import ./budget { Budget, Flow, Kind, Volume }

// A line of the account. Those with no kind add up stubs, at places of any kind.
pub table Item | title: Str           | kind: Kind? {
  sources      | "sources"            | :source
  from_storage | "from storage"       | none
  gains        | "unaccounted gains"  | none
  towns        | "towns"              | :town
  farms        | "farms"              | :farm
  wetlands     | "wetlands"           | :wetland
  evaporation  | "evaporation"        | :evaporation
  outlets      | "outlets"            | :outlet
  to_storage   | "to storage"         | none
  losses       | "unaccounted losses" | none
}

const items_in: [Item; 3] = [:sources, :from_storage, :gains]

const items_out: [Item; 7] = [
  :towns,
  :farms,
  :wetlands,
  :evaporation,
  :outlets,
  :to_storage,
  :losses,
]

pub type Percent = Decimal(1)

const whole: Percent = 100.0

// There's no percent of a total of 0.
pub data Share { item: Item, volume: Volume, percent: Percent? }

pub data Side { title: Text, total: Volume, shares: List<Share> }

// Returns the water in, and then the water out.
pub fn sides(basin: Basin) -> [Side; 2] {
  claim result[0].total == result[1].total
  claim result[0].adds_up() and result[1].adds_up()
  claim result[0].is_of(items_in, basin.budget) and result[1].is_of(items_out, basin.budget)

  proof basin_balances(basin.budget)
  [side("Water in", items_in, basin), side("Water out", items_out, basin)]
}

fn side(title: Str, items: [Item], basin: Basin) -> Side {
  claim result.adds_up() and result.is_of(items, basin.budget)

  budget = basin.budget
  var shares = List<Share>()
  for done, item in items {
    invariant shares.sum(share => share.volume)
      == items[..done].sum(each => due(each, budget, budget.places.size))
    invariant every share in shares {
      share.volume == due(share.item, budget, budget.places.size) and share.percent is none
    }

    volume = add_up(item, basin)
    if volume > 0 or budget.places.any(place => item.kind == place.kind) {
      shares.push(Share { item, volume, percent: none })
    }
  }

  Side { title, total: shares.sum(share => share.volume), shares }.with_percents()
}

// This is the largest remainder method, with ties going to the earlier line.
fn Side.with_percents(self) -> Side {
  proved require @total == @shares.sum(share => share.volume)
    and every share in @shares { share.percent is none }
  claim result.adds_up() and result.total == @total and result.shares.size == @shares.size
  claim every at, share in result.shares {
    share.item == @shares[at].item and share.volume == @shares[at].volume
  }

  percents = whole.split_by_weights(@shares.map(share => Int(share.volume))) else return self
  var shares = List<Share>()
  for at, share in @shares {
    invariant shares.size == at
    invariant every done, one in shares {
      one == Share { ..@shares[done], percent: percents[done] }
    }

    shares.push(Share { ..share, percent: percents[at] })
  }

  Side { ..self, shares }
}

fn add_up(item: Item, basin: Basin) -> Volume {
  claim result == due(item, basin.budget, basin.budget.places.size)

  var total: Volume = 0
  for at, account in basin.accounts {
    total += counted(item, basin.budget.places[at].kind, account)
  }

  total
}

// Returns what one place adds to a line. Water is counted where it rises, and where it ends.
fn counted(item: Item, kind: Kind, account: Account) -> Volume {
  if item.kind is some(wanted) and wanted != kind { return 0 }
  match item {
    :sources => max(account.passes_on() - account.receives(), 0)
    :towns | :farms | :wetlands | :outlets => max(account.receives() - account.passes_on(), 0)
    :evaporation => if account.passes_on() == 0 { account.receives() } else { 0 }
    :from_storage => volume_at(account.storage, :entering)
    :to_storage => volume_at(account.storage, :leaving)
    :gains => if account.difference is some(Stub { way: :gain, volume }) { volume } else { 0 }
    :losses => if account.difference is some(Stub { way: :loss, volume }) { volume } else { 0 }
  }
}

// The rest of this file defines the terms in the claims on `sides`.

// The volumes make up the total. The percents make up 100.0, and each is under a tenth from exact.
pub spec fn Side.adds_up(self) -> Bool {
  @total == @shares.sum(share => share.volume)
    and if @total == 0 {
      every share in @shares { share.percent is none }
    } else {
      @shares.sum(share => share.percent?.units else 0) == 1000 and every share in @shares {
        share.percent is some(percent)
          and (percent.units * @total - share.volume * 1000).abs() < @total
      }
    }
}

// Each line has the water that's due to it, and none that's due to any of `items` is left out.
pub spec fn Side.is_of(self, items: [Item], budget: Budget) -> Bool {
  @total == items.sum(item => due(item, budget, budget.places.size))
    and every share in @shares { share.volume == due(share.item, budget, budget.places.size) }
}

// What the first `count` places add to a line.
pub spec fn due(item: Item, budget: Budget, count: Int) -> Int {
  if count <= 0 {
    0
  } else {
    due(item, budget, count - 1) + due_from(item, budget, count - 1)
  }
}

// This goes back to the budget, and relies on neither the accounts nor the table of items.
pub spec fn due_from(item: Item, budget: Budget, at: Int) -> Int {
  place = budget.places.get(at) else return 0
  (gets, gives) = (received(budget.flows, at) + place.fall, given(budget.flows, at) + place.rise)
  match (item, place.kind) {
    (:from_storage, _) => place.fall
    (:to_storage, _) => place.rise
    (:sources, :source) => max(gives - gets, 0)
    (:gains, kind) if kind != :source => max(gives - gets, 0)
    (:towns, :town) | (:farms, :farm) | (:wetlands, :wetland) => max(gets - gives, 0)
    (:outlets, :outlet) => max(gets - gives, 0)
    (:evaporation, :evaporation) if gives == 0 => gets
    (:losses, :evaporation) if gives > 0 => max(gets - gives, 0)
    (:losses, :source | :river) => max(gets - gives, 0)
    else => 0
  }
}
