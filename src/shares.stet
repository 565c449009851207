// The basin's water account: where its water came from, and who got what share.
import ./balance { Account, are_accounts_of, given, received }
import ./budget { Budget, Kind, Volume }

// A line of the account. Those with no kind add up stubs, at places of any kind.
pub table Item | title: Str           | kind: Kind? {
  sources      | "sources"            | :source
  from_storage | "from storage"       | none
  gains        | "unaccounted gains"  | none
  towns        | "towns"              | :town
  farms        | "farms"              | :farm
  wetlands     | "wetlands"           | :wetland
  evaporation  | "evaporation"        | :evaporation
  outlets      | "outlets"            | :outlet
  to_storage   | "to storage"         | none
  losses       | "unaccounted losses" | none
}

const items_in: [Item; 3] = [:sources, :from_storage, :gains]

const items_out: [Item; 7] = [
  :towns,
  :farms,
  :wetlands,
  :evaporation,
  :outlets,
  :to_storage,
  :losses,
]

pub type Percent = Decimal(1)

const whole: Percent = 100.0

// There's no percent of a total of 0.
pub data Share { item: Item, volume: Volume, percent: Percent? }

pub data Side { title: Text, total: Volume, shares: List<Share> }

// Returns the water in, and then the water out.
pub fn sides(budget: Budget, accounts: [Account]) -> [Side; 2] {
  [side("Water in", items_in, budget, accounts), side("Water out", items_out, budget, accounts)]
}

fn side(title: Str, items: [Item], budget: Budget, accounts: [Account]) -> Side {
  var shares = List<Share>()
  for item in items {
    volume = add_up(item, budget, accounts)
    if volume > 0 or budget.places.any(place => item.kind == place.kind) {
      shares.push(Share { item, volume, percent: none })
    }
  }

  // This is the largest remainder method, with ties going to the earlier line.
  volumes: List<Int> = shares.map(share => Int(share.volume))
  if whole.split_by_weights(volumes) is some(percents) {
    for at, percent in percents { shares[at].percent = percent }
  }

  Side { title, total: volumes.sum(), shares }
}

fn add_up(item: Item, budget: Budget, accounts: [Account]) -> Volume {
  var total: Volume = 0
  for at, account in accounts { total += counted(item, budget.places[at].kind, account) }
  total
}

// Returns what one place adds to a line. Water is counted where it rises, and where it ends.
fn counted(item: Item, kind: Kind, account: Account) -> Volume {
  if item.kind is some(wanted) and wanted != kind { return 0 }
  match item {
    :sources => max(account.passes_on() - account.receives(), 0)
    :towns | :farms | :wetlands => max(account.receives() - account.passes_on(), 0)
    :evaporation | :outlets => if account.passes_on() == 0 { account.receives() } else { 0 }
    :from_storage => account.fall
    :to_storage => account.rise
    :gains => account.gain
    :losses => account.loss
  }
}
