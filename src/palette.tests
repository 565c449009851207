import ./budget { Flow, Place }

test "a flow has the color of the user that it goes to, or else of the place that it comes from" {
  (giver, receiver) = (each(Kind.all), each(Kind.all))
  given = Budget {
    places: [Place { name: "A", kind: giver }, Place { name: "B", kind: receiver }],
    flows: [Flow { from: 0, to: 1, volume: 1 }],
  }

  is_user = receiver is :town | :farm | :wetland | :evaporation
  expect of_flow(given, 0) == of_kind(if is_user { receiver } else { giver })
}
