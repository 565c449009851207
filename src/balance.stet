// Finds the water that each place uses or supplies, and that a budget doesn't account for.
import ./budget { Budget, Flow, Kind, Volume }

// All the water at one place. `gain` and `loss` are the unaccounted volumes that enter and leave,
// and `supplied` and `used` are the ordinary ones. At most one of those four is above 0: its stub.
pub data Account {
  inflow: Volume,
  outflow: Volume,
  gain: Volume = 0,
  loss: Volume = 0,
  supplied: Volume = 0,
  used: Volume = 0,
}

pub fn Account.throughput(self) -> Volume { max(@inflow, @outflow) }

pub fn Account.entering_stub(self) -> Volume { @gain + @supplied }

pub fn Account.leaving_stub(self) -> Volume { @loss + @used }

pub fn Account.has_unaccounted(self) -> Bool { @gain > 0 or @loss > 0 }

// A place has to balance, unless it's a source that only gives or a user that only takes.
pub fn is_junction(kind: Kind, inflow: Volume, outflow: Volume) -> Bool {
  not (kind.may_supply and inflow == 0) and not (kind.may_keep and outflow == 0)
}

fn settle(kind: Kind, inflow: Volume, outflow: Volume) -> Account {
  claim result.inflow == inflow and result.outflow == outflow
  claim if is_junction(kind, inflow, outflow) {
    inflow + result.gain + result.supplied == outflow + result.loss + result.used
  } else {
    result.has_no_stub()
  }

  // Water never comes or goes unremarked in a river, or in any place that it passes through.
  claim if kind == :river or (inflow > 0 and outflow > 0) {
    inflow + result.gain + result.supplied == outflow + result.loss + result.used
  }

  // No more water is called unaccounted than the books are out by.
  claim result.gain + result.loss <= (inflow - outflow).abs()

  // Water that's ordinarily used or supplied never raises an alarm, however much else passes.
  claim if kind is :town | :farm | :wetland { result.loss == 0 }
  claim if kind == :source { result.gain == 0 }

  // This doesn't rely on `is_junction` or the table of kinds, so it would catch a slip in either.
  claim result.has_right_stubs(kind)

  surplus = if is_junction(kind, inflow, outflow) { inflow - outflow } else { 0 }
  if surplus > 0 and kind.may_use { return Account { inflow, outflow, used: surplus } }
  if surplus < 0 and kind.may_supply { return Account { inflow, outflow, supplied: -surplus } }
  Account { inflow, outflow, gain: max(-surplus, 0), loss: max(surplus, 0) }
}

// Says whether the right stub makes up any difference, except where water rightly rises or ends.
pub spec fn Account.has_right_stubs(self, kind: Kind) -> Bool {
  is_excused = match kind {
    :source => @inflow == 0
    :river => false
    :town | :farm | :wetland | :evaporation | :outlet => @outflow == 0
  }

  if is_excused { return @has_no_stub() }
  (added, kept) = (max(@outflow - @inflow, 0), max(@inflow - @outflow, 0))
  (@gain, @supplied, @loss, @used) == match kind {
    :source => (0, added, kept, 0)
    :town | :farm | :wetland => (added, 0, 0, kept)
    :river | :evaporation | :outlet => (added, 0, kept, 0)
  }
}

pub spec fn Account.has_no_stub(self) -> Bool {
  @gain == 0 and @loss == 0 and @supplied == 0 and @used == 0
}

pub spec fn Account.is_of(self, budget: Budget, place: Int) -> Bool {
  budget.places.get(place) is some(found)
    and @inflow == received(budget.flows, place)
    and @outflow == given(budget.flows, place)
    and @has_right_stubs(found.kind)
}

pub spec fn are_accounts_of(budget: Budget, list: [Account]) -> Bool {
  list.size == budget.places.size and every place, account in list { account.is_of(budget, place) }
}

// Returns the account of each place.
pub fn accounts(budget: Budget) -> List<Account> {
  claim are_accounts_of(budget, result)
  claim every place, account in result {
    account.inflow == received(budget.flows, place)
      and account.outflow == given(budget.flows, place)
      and account == settle(budget.places[place].kind, account.inflow, account.outflow)
  }

  var inflows = List<Volume>.filled(budget.places.size, 0)
  var outflows = List<Volume>.filled(budget.places.size, 0)
  for at, flow in budget.flows {
    invariant every place, inflow in inflows { inflow == received(budget.flows[..at], place) }

    // And likewise for what each has given.
    invariant every place, outflow in outflows { outflow == given(budget.flows[..at], place) }

    inflows[flow.to] += flow.volume
    outflows[flow.from] += flow.volume
  }

  List.filled_by(
    budget.places.size,
    at => settle(budget.places[at].kind, inflows[at], outflows[at]),
  )
}

pub spec fn received(flows: [Flow], place: Int) -> Int {
  flows.sum(flow => if flow.to == place { flow.volume } else { 0 })
}

pub spec fn given(flows: [Flow], place: Int) -> Int {
  flows.sum(flow => if flow.from == place { flow.volume } else { 0 })
}
