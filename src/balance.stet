// Finds the water that each place uses, discharges or supplies, and that a budget doesn't account
// for.
import ./budget { Budget, Flow, Kind, Place, Volume }

// The two faces of a place's bar.
pub type Face = entering | leaving

// What a stub stands for. `verb` begins its caption, and `noun` its line in a list.
pub table Way  | face: Face | verb: Str      | noun: Str      | is_unaccounted: Bool {
  from_storage | :entering  | "from storage" | "from storage" | false
  to_storage   | :leaving   | "to storage"   | "to storage"   | false
  gain         | :entering  | "gain"         | "gain"         | true
  loss         | :leaving   | "loss"         | "loss"         | true
  supplied     | :entering  | "supplied"     | "supply"       | false
  used         | :leaving   | "used"         | "use"          | false
  discharged   | :leaving   | "discharged"   | "discharge"    | false
}

// Water that enters or leaves a place, but isn't one of the budget's flows.
pub data Stub { way: Way, volume: Volume } where volume > 0

// All the water at one place. `inflow` and `outflow` are its flows, `storage` is the change in what
// it holds, and `difference` is what it takes to make its two faces balance.
pub data Account {
  inflow: Volume,
  outflow: Volume,
  storage: Stub? = none,
  difference: Stub? = none,
} where (storage is none or is_storage(storage)) and not is_storage(difference)

fn is_storage(stub: Stub?) -> Bool { stub?.way is some(:from_storage | :to_storage) }

pub fn Account.receives(self) -> Volume { @inflow + volume_at(@storage, :entering) }

pub fn Account.passes_on(self) -> Volume { @outflow + volume_at(@storage, :leaving) }

pub fn Account.throughput(self) -> Volume { max(@receives(), @passes_on()) }

// Returns a place's stubs, with storage first.
pub fn Account.stubs(self) -> List<Stub> {
  claim every stub: Stub { result.has(stub) == @has_stub(stub) }

  [@storage, @difference].filter_map(stub => stub)
}

// Returns a stub if there is one, and it lies at that face.
pub fn at_face(stub: Stub?, face: Face) -> Stub? {
  if stub?.way.face == face { stub } else { none }
}

pub fn volume_at(stub: Stub?, face: Face) -> Volume { at_face(stub, face)?.volume else 0 }

// A place has to balance, unless it's a source that only gives or a user that only takes.
fn is_junction(kind: Kind, receives: Volume, passes_on: Volume) -> Bool {
  not (kind.may_supply and receives == 0) and not (kind.may_keep and passes_on == 0)
}

// What a junction's difference is if it gets more than it gives, and if it gives more than it gets.
table difference_ways(kind: Kind) -> (Way, Way) {
  :source                    => (:loss, :supplied)
  :town or :farm or :wetland => (:used, :gain)
  :outlet                    => (:discharged, :gain)
  :river or :evaporation     => (:loss, :gain)
}

fn settle(place: Place, inflow: Volume, outflow: Volume) -> Account {
  claim result.inflow == inflow and result.outflow == outflow and result.has_storage_of(place)

  // This relies on neither `is_junction` nor the tables, so it would catch a slip in them.
  claim result.has_right_stubs(place.kind)

  // Water never comes or goes unremarked in a river, or in any place that it passes through.
  claim if place.kind == :river or (result.gets() > 0 and result.gives() > 0) {
    result.gets() + result.made_up_entering() == result.gives() + result.made_up_leaving()
  }

  kind = place.kind
  storage = stub_of(:from_storage, place.fall) else stub_of(:to_storage, place.rise)
  known = Account { inflow, outflow, storage }
  if not is_junction(kind, known.receives(), known.passes_on()) { return known }
  surplus = known.receives() - known.passes_on()
  (if_over, if_short) = difference_ways(kind)
  way = if surplus > 0 { if_over } else { if_short }
  Account { ..known, difference: stub_of(way, surplus.abs()) }
}

fn stub_of(way: Way, volume: Volume) -> Stub? {
  if volume > 0 { Stub { way, volume } } else { none }
}

// Returns the account of each place.
pub fn accounts(budget: Budget) -> List<Account> {
  claim are_accounts_of(budget, result)

  var inflows = List<Volume>.filled(budget.places.size, 0)
  var outflows = List<Volume>.filled(budget.places.size, 0)
  for at, flow in budget.flows {
    invariant every place, inflow in inflows { inflow == received(budget.flows[..at], place) }

    // And likewise for what each has given.
    invariant every place, outflow in outflows { outflow == given(budget.flows[..at], place) }

    inflows[flow.to] += flow.volume
    outflows[flow.from] += flow.volume
  }

  List.filled_by(budget.places.size, at => settle(budget.places[at], inflows[at], outflows[at]))
}

// The rest of this file defines the terms in the claims about accounts. None of them relies on the
// table of ways.

// The water in a place's stub of one way, or 0 if it has none.
pub spec fn Account.volume(self, way: Way) -> Int {
  stub = if way is :from_storage | :to_storage { @storage } else { @difference }
  if stub is some(found) and found.way == way { found.volume } else { 0 }
}

// Its flows and its storage, on the way in and on the way out.
pub spec fn Account.gets(self) -> Int { @inflow + @volume(:from_storage) }

pub spec fn Account.gives(self) -> Int { @outflow + @volume(:to_storage) }

// Its other stub, on the way in and on the way out.
pub spec fn Account.made_up_entering(self) -> Int { @volume(:gain) + @volume(:supplied) }

pub spec fn Account.made_up_leaving(self) -> Int {
  @volume(:loss) + @volume(:used) + @volume(:discharged)
}

// Says whether the right stub makes up any difference, except where water rightly rises or ends.
pub spec fn Account.has_right_stubs(self, kind: Kind) -> Bool {
  (gets, gives) = (@gets(), @gives())
  is_excused = match kind {
    :source => gets == 0
    :river => false
    :town | :farm | :wetland | :evaporation | :outlet => gives == 0
  }

  if is_excused or gets == gives { return @difference is none }
  stub = @difference else return false
  stub.volume == (gets - gives).abs() and match kind {
    :source if gets < gives => stub.way == :supplied
    _ if gets < gives => stub.way == :gain
    :town | :farm | :wetland => stub.way == :used
    :outlet => stub.way == :discharged
    :source | :river | :evaporation => stub.way == :loss
  }
}

pub spec fn Account.has_storage_of(self, place: Place) -> Bool {
  @volume(:from_storage) == place.fall and @volume(:to_storage) == place.rise
}

pub spec fn Account.has_stub(self, stub: Stub) -> Bool { @storage == stub or @difference == stub }

pub spec fn Account.has_no_stub(self) -> Bool { @storage is none and @difference is none }

pub spec fn Account.is_of(self, budget: Budget, place: Int) -> Bool {
  budget.places.get(place) is some(found)
    and @inflow == received(budget.flows, place)
    and @outflow == given(budget.flows, place)
    and @has_storage_of(found)
    and @has_right_stubs(found.kind)
}

pub spec fn are_accounts_of(budget: Budget, list: [Account]) -> Bool {
  list.size == budget.places.size and every place, account in list { account.is_of(budget, place) }
}

pub spec fn received(flows: [Flow], place: Int) -> Int {
  flows.sum(flow => if flow.to == place { flow.volume } else { 0 })
}

pub spec fn given(flows: [Flow], place: Int) -> Int {
  flows.sum(flow => if flow.from == place { flow.volume } else { 0 })
}
