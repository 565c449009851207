// What the picture and the report are both made from: a budget, its places' accounts, and the scale
// and the tolerance that they're shown at.
import ./balance { Account, are_accounts_of }
import ./budget { Budget, Volume }
import ./scale as scales { Scale }
import ./tolerance { Tolerance }

pub type Basin {
  pub readonly budget: Budget,
  pub readonly accounts: List<Account>,
  pub readonly scale: Scale,
  pub readonly tolerance: Tolerance?,
}
  claim @budget.is_well_formed() and are_accounts_of(@budget, @accounts)

// If no scale is given, this chooses one that suits the largest place.
pub fn Basin.new(take budget: Budget, scale: Scale? = none, tolerance: Tolerance? = none) -> Basin {
  proved require budget.is_well_formed()
  claim result.budget == old budget and result.tolerance == tolerance
  claim scale is none or scale == result.scale

  accounts = balance.accounts(budget)
  chosen = scale else scales.choose(largest(accounts))
  Basin { budget, accounts, scale: chosen, tolerance }
}

pub fn Basin.has_too_fine_a_scale(self) -> Bool { not scales.can_show(@scale, largest(@accounts)) }

fn largest(accounts: [Account]) -> Volume {
  accounts.map(account => account.throughput()).max() else panic("a budget has places")
}
