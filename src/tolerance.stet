// How far a place may be out of balance before that raises an alarm.
import ./balance { Account, Stub }
import ./budget { Volume }

pub type Hundredths = Decimal(2)
pub type AllowedPercent = Hundredths where 0 <= it <= 100

// A percent of the volume in a place's label.
pub data Tolerance { percent: AllowedPercent }

pub Tolerance is Shown {
  fn text(self) -> Text { @percent.text().without_trailing_zeros() }
}

pub Tolerance is FromText {
  misfit = "must be a number from 0 to 100, with at most two decimal places and no % sign"

  // A Decimal alone would also take a sign, an exponent or more places, as in "2.500".
  fn read(text: Str) -> Tolerance? {
    if not text.bytes.all(byte => byte.is_digit() or byte == '.') { return none }
    if text.cut('.').1 is some(places) and places.size > 2 { return none }
    Tolerance { percent: try AllowedPercent.of(try Hundredths.read(text)) }
  }
}

// Returns the stubs that a reader is told of one by one.
pub fn stubs_to_remark(account: Account, tolerance: Tolerance?) -> List<Stub> {
  // Each is whole, and only a gain or a loss that's within tolerance is missing.
  claim every stub: Stub {
    result.has(stub)
      == (account.has_stub(stub)
        and not (stub.way is :gain | :loss and is_within(stub.volume, account, tolerance)))
  }

  account.stubs().filter(stub => not is_tolerated(stub, account, tolerance))
}

pub data Tolerated { gains: Volume = 0, losses: Volume = 0 }

// Adds up the gains, and the losses, that aren't remarked on one by one.
pub fn add_up_tolerated(accounts: [Account], tolerance: Tolerance?) -> Tolerated {
  claim result.gains
    == accounts.sum(account => if_within(account.volume(:gain), account, tolerance))
  claim result.losses
    == accounts.sum(account => if_within(account.volume(:loss), account, tolerance))

  var total = Tolerated {}
  for account in accounts {
    stub = account.difference else continue
    if not is_tolerated(stub, account, tolerance) { continue }
    if stub.way == :gain { total.gains += stub.volume } else { total.losses += stub.volume }
  }

  total
}

// Says whether one of a place's stubs is a gain or a loss that's small enough to raise no alarm.
fn is_tolerated(stub: Stub, account: Account, tolerance: Tolerance?) -> Bool {
  claim result == (stub.way is :gain | :loss and is_within(stub.volume, account, tolerance))

  // A tolerance of 0 hides nothing, and nor does one under 100 hide the loss of all a place's
  // water.
  claim if tolerance is some(given) and result {
    given.percent > 0 and (given.percent == 100 or stub.volume < account.throughput())
  }

  allowed = tolerance else return false
  stub.way.is_unaccounted
    and i128(stub.volume) * 10_000 <= i128(account.throughput()) * allowed.percent.units
}

// Says whether a volume is at most that percent of the larger of a place's two sides.
pub spec fn is_within(volume: Int, account: Account, tolerance: Tolerance?) -> Bool {
  labeled = max(account.gets(), account.gives())
  tolerance is some(allowed) and volume <= labeled * allowed.percent.units / 10_000
}

pub spec fn if_within(volume: Int, account: Account, tolerance: Tolerance?) -> Int {
  if is_within(volume, account, tolerance) { volume } else { 0 }
}
