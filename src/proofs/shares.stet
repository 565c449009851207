// Why water in equals water out: each flow leaves one place and enters another, so it cancels.
part of shares

proof fn basin_balances(budget: Budget) {
  require budget.is_well_formed()
  claim net_in(budget, budget.places.size) == 0

  places_balance(budget, budget.places.size)
  nothing_leaves(budget.flows, budget.places.size)
}

// Water in less water out, at the first `count` places.
spec fn net_in(budget: Budget, count: Int) -> Int {
  due(:sources, budget, count)
    + due(:from_storage, budget, count)
    + due(:gains, budget, count)
    - due(:towns, budget, count)
    - due(:farms, budget, count)
    - due(:wetlands, budget, count)
    - due(:evaporation, budget, count)
    - due(:outlets, budget, count)
    - due(:to_storage, budget, count)
    - due(:losses, budget, count)
}

// What the first `count` places give in flows, less what they receive.
spec fn net_given(flows: [Flow], count: Int) -> Int {
  flows.sum(
    flow => (if flow.from < count { flow.volume } else { 0 })
      - (if flow.to < count { flow.volume } else { 0 })
  )
}

proof fn places_balance(budget: Budget, count: Int) {
  require 0 <= count <= budget.places.size
  decreases count
  claim net_in(budget, count) == net_given(budget.flows, count)

  if count > 0 {
    places_balance(budget, count - 1)
    one_more_place(budget.flows, count - 1)
  }
}

proof fn one_more_place(flows: [Flow], at: Int) {
  decreases flows.size
  claim net_given(flows, at + 1) == net_given(flows, at) + given(flows, at) - received(flows, at)
  claim given(flows, at) >= 0 and received(flows, at) >= 0

  if flows.size > 0 { one_more_place(flows[..flows.size - 1], at) }
}

proof fn nothing_leaves(flows: [Flow], count: Int) {
  require every flow in flows { flow.from < count and flow.to < count }
  claim net_given(flows, count) == 0
}
