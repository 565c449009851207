// Why water in equals water out: each flow leaves one place and enters another, so it cancels.
part of shares

proof fn basin_balances(budget: Budget) {
  require budget.is_well_formed()
  claim net_in(budget, budget.places.size) == 0

  places_balance(budget, budget.places.size)
}

// Water in less water out, at the first `count` places.
spec fn net_in(budget: Budget, count: Int) -> Int {
  due(:sources, budget, count)
    + due(:from_storage, budget, count)
    + due(:gains, budget, count)
    - due(:towns, budget, count)
    - due(:farms, budget, count)
    - due(:wetlands, budget, count)
    - due(:evaporation, budget, count)
    - due(:outlets, budget, count)
    - due(:to_storage, budget, count)
    - due(:losses, budget, count)
}

// What the first `count` places give in flows, less what they receive.
spec fn net_given(flows: [Flow], count: Int) -> Int {
  flows.sum(
    flow => (if flow.from < count { flow.volume } else { 0 })
      - (if flow.to < count { flow.volume } else { 0 })
  )
}

proof fn places_balance(budget: Budget, count: Int) {
  require 0 <= count <= budget.places.size
  decreases count
  claim net_in(budget, count) == net_given(budget.flows, count)

  if count > 0 { places_balance(budget, count - 1) }
}
