// How far a place may be out of balance before that raises an alarm.
import ./balance { Account, Stub }

pub type Hundredths = Decimal(2)
pub type Percent = Hundredths where 0 <= it <= 100

// A percent of the volume in a place's label.
pub data Tolerance { percent: Percent }

pub Tolerance is Shown {
  fn text(self) -> Text { @percent.text().without_trailing_zeros() }
}

pub Tolerance is FromText {
  misfit = "must be a number from 0 to 100, with at most two decimal places and no % sign"

  // A Decimal alone would also take a sign, an exponent or more places, as in "2.500".
  fn read(text: Str) -> Tolerance? {
    if not text.bytes.all(byte => byte.is_digit() or byte == '.') { return none }
    if text.cut('.').1 is some(places) and places.size > 2 { return none }
    Tolerance { percent: try Percent.of(try Hundredths.read(text)) }
  }
}

// Says whether one of a place's stubs is a gain or a loss that's small enough to go unremarked.
pub fn is_tolerated(stub: Stub, account: Account, tolerance: Tolerance?) -> Bool {
  allowed = tolerance else return false
  stub.way.is_unaccounted
    and i128(stub.volume) * 10_000 <= i128(account.throughput()) * allowed.percent.units
}
