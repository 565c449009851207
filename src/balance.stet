// Finds the water that each place uses, discharges or supplies, and that a budget doesn't account
// for.
import ./budget { Budget, Flow, Kind, Place, Volume }

// All the water at one place. `inflow` and `outflow` are its flows, and `fall` and `rise` are the
// change in its storage. `gain` and `loss` are the unaccounted volumes that enter and leave, and
// `supplied`, `used` and `discharged` are the ordinary ones. At most one of those five is above 0.
pub data Account {
  inflow: Volume,
  outflow: Volume,
  fall: Volume = 0,
  rise: Volume = 0,
  gain: Volume = 0,
  loss: Volume = 0,
  supplied: Volume = 0,
  used: Volume = 0,
  discharged: Volume = 0,
}

pub fn Account.receives(self) -> Volume { @inflow + @fall }

pub fn Account.passes_on(self) -> Volume { @outflow + @rise }

pub fn Account.throughput(self) -> Volume { max(@receives(), @passes_on()) }

// What it takes to make the two sides balance, on one side or the other.
pub fn Account.shortfall(self) -> Volume { @gain + @supplied }

pub fn Account.surplus(self) -> Volume { @loss + @used + @discharged }

pub fn Account.has_unaccounted(self) -> Bool { @gain > 0 or @loss > 0 }

// What a stub stands for. `verb` begins its caption, and `noun` its line in a list.
pub table Way  | verb: Str      | noun: Str      | is_unaccounted: Bool {
  from_storage | "from storage" | "from storage" | false
  to_storage   | "to storage"   | "to storage"   | false
  gain         | "gain"         | "gain"         | true
  loss         | "loss"         | "loss"         | true
  supplied     | "supplied"     | "supply"       | false
  used         | "used"         | "use"          | false
  discharged   | "discharged"   | "discharge"    | false
}

pub data Stub { way: Way, volume: Volume }

// Returns a place's stubs, with storage first.
pub fn Account.stubs(self) -> List<Stub> {
  claim every stub: Stub { result.has(stub) == @has_stub(stub) }

  [
    Stub { way: :from_storage, volume: @fall },
    Stub { way: :to_storage, volume: @rise },
    Stub { way: :gain, volume: @gain },
    Stub { way: :loss, volume: @loss },
    Stub { way: :supplied, volume: @supplied },
    Stub { way: :used, volume: @used },
    Stub { way: :discharged, volume: @discharged },
  ].filter(stub => stub.volume > 0)
}

// A place has to balance, unless it's a source that only gives or a user that only takes.
pub fn is_junction(kind: Kind, receives: Volume, passes_on: Volume) -> Bool {
  not (kind.may_supply and receives == 0) and not (kind.may_keep and passes_on == 0)
}

fn settle(place: Place, inflow: Volume, outflow: Volume) -> Account {
  spec entering = inflow + place.fall
  spec leaving = outflow + place.rise
  claim result.inflow == inflow and result.outflow == outflow
  claim result.fall == place.fall and result.rise == place.rise

  // Water never comes or goes unremarked in a river, or in any place that it passes through.
  claim if place.kind == :river or (entering > 0 and leaving > 0) {
    entering + result.gain + result.supplied
      == leaving + result.loss + result.used + result.discharged
  }

  // This doesn't rely on `is_junction` or the table of kinds, so it would catch a slip in either.
  claim result.has_right_stubs(place.kind)

  Place { kind, fall, rise, .. } = place
  known = Account { inflow, outflow, fall, rise }
  if not is_junction(kind, known.receives(), known.passes_on()) { return known }
  surplus = known.receives() - known.passes_on()
  if surplus > 0 and kind.may_use { return Account { ..known, used: surplus } }
  if surplus > 0 and kind == :outlet { return Account { ..known, discharged: surplus } }
  if surplus < 0 and kind.may_supply { return Account { ..known, supplied: -surplus } }
  Account { ..known, gain: max(-surplus, 0), loss: max(surplus, 0) }
}

// Says whether the right stub makes up any difference, except where water rightly rises or ends.
pub spec fn Account.has_right_stubs(self, kind: Kind) -> Bool {
  (entering, leaving) = (@inflow + @fall, @outflow + @rise)
  is_excused = match kind {
    :source => entering == 0
    :river => false
    :town | :farm | :wetland | :evaporation | :outlet => leaving == 0
  }

  if is_excused { return @has_no_difference() }
  (added, kept) = (max(leaving - entering, 0), max(entering - leaving, 0))
  (@gain, @supplied, @loss, @used, @discharged) == match kind {
    :source => (0, added, kept, 0, 0)
    :town | :farm | :wetland => (added, 0, 0, kept, 0)
    :outlet => (added, 0, 0, 0, kept)
    :river | :evaporation => (added, 0, kept, 0, 0)
  }
}

spec fn Account.has_no_difference(self) -> Bool {
  @gain == 0 and @loss == 0 and @supplied == 0 and @used == 0 and @discharged == 0
}

pub spec fn Account.has_stub(self, stub: Stub) -> Bool {
  stub.volume > 0
    and stub.volume == match stub.way {
      :from_storage => @fall
      :to_storage => @rise
      :gain => @gain
      :loss => @loss
      :supplied => @supplied
      :used => @used
      :discharged => @discharged
    }
}

pub spec fn Account.has_no_stub(self) -> Bool { @fall == 0 and @rise == 0 and @has_no_difference() }

pub spec fn Account.is_of(self, budget: Budget, place: Int) -> Bool {
  budget.places.get(place) is some(found)
    and @inflow == received(budget.flows, place)
    and @outflow == given(budget.flows, place)
    and @fall == found.fall
    and @rise == found.rise
    and @has_right_stubs(found.kind)
}

pub spec fn are_accounts_of(budget: Budget, list: [Account]) -> Bool {
  list.size == budget.places.size and every place, account in list { account.is_of(budget, place) }
}

// Returns the account of each place.
pub fn accounts(budget: Budget) -> List<Account> {
  claim are_accounts_of(budget, result)

  var inflows = List<Volume>.filled(budget.places.size, 0)
  var outflows = List<Volume>.filled(budget.places.size, 0)
  for at, flow in budget.flows {
    invariant every place, inflow in inflows { inflow == received(budget.flows[..at], place) }

    // And likewise for what each has given.
    invariant every place, outflow in outflows { outflow == given(budget.flows[..at], place) }

    inflows[flow.to] += flow.volume
    outflows[flow.from] += flow.volume
  }

  List.filled_by(budget.places.size, at => settle(budget.places[at], inflows[at], outflows[at]))
}

pub spec fn received(flows: [Flow], place: Int) -> Int {
  flows.sum(flow => if flow.to == place { flow.volume } else { 0 })
}

pub spec fn given(flows: [Flow], place: Int) -> Int {
  flows.sum(flow => if flow.from == place { flow.volume } else { 0 })
}
