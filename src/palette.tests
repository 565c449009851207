import ./budget { Flow, Place }

test "a flow has the color of the user that it goes to, or else of the place that it comes from" {
  (giver, receiver) = (each(Kind.all), each(Kind.all))
  given = Budget {
    places: [Place { name: "A", kind: giver }, Place { name: "B", kind: receiver }],
    flows: [Flow { from: 0, to: 1, volume: 1 }],
  }

  is_user = receiver is :town | :farm | :wetland | :evaporation
  expect of_flow(given, 0) == of_kind(if is_user { receiver } else { giver })
}

fn light(level: u8) -> F64 { ((F64(level) / 255.0 + 0.055) / 1.055).pow(2.4) }

// Returns a color's lightness, from 0 to 100, and its two other coordinates in CIELAB.
fn lab(color: Color) -> (F64, F64, F64) {
  (r, g, b) = (light(color.red), light(color.green), light(color.blue))
  x = (0.4339 * r + 0.3762 * g + 0.1899 * b).pow(1.0 / 3.0)
  y = (0.2126 * r + 0.7152 * g + 0.0722 * b).pow(1.0 / 3.0)
  z = (0.0177 * r + 0.1095 * g + 0.8728 * b).pow(1.0 / 3.0)
  (116.0 * y - 16.0, 500.0 * (x - y), 200.0 * (y - z))
}

// The eye can just see a difference of about 2.
fn stands_out(color: Color, other: Color) -> Bool {
  (one, two) = (lab(color), lab(other))
  ((one.0 - two.0).powi(2) + (one.1 - two.1).powi(2) + (one.2 - two.2).powi(2)).sqrt() > 14.0
}

fn hue(color: Color) -> F64 { lab(color).2.atan2(lab(color).1).to_degrees() }

// Returns every tint of every flow's color, the dark color of a narrow one, and the background.
fn flow_colors() -> List<Color> {
  var found: List<Color> = [rgb(0xffffff)]
  for kind in Kind.all {
    given = Budget {
      places: [Place { name: "A", kind }, Place { name: "B", kind }],
      flows: List.filled(6, Flow { from: 0, to: 1, volume: 1 }),
    }

    for flow in 0..6 { found.push(of_flow(given, flow).fill) }
    found.push(of_flow(given, 0).dark)
  }

  found
}

test "a used or supplied stub keeps its hue, and stands out from any flow and from its bar" {
  own = of_kind(each(Kind.source, Kind.town, Kind.farm, Kind.wetland))
  stub = own.for_plain_stub().fill
  expect (hue(stub) - hue(own.fill)).abs() < 6.0
  for other in flow_colors() + [own.dark] { expect stands_out(stub, other) }
}

// The river's ribbons and its bars are themselves further apart in hue than any other kind's.
test "a discharged stub's hue is between its ribbons' and its bar's, and it stands out as well" {
  own = of_kind(:outlet)
  stub = own.for_plain_stub().fill
  expect hue(own.fill) < hue(stub) < hue(own.dark)
  for other in flow_colors() + [own.dark] { expect stands_out(stub, other) }
}

test "storage stands out from any flow, bar or other stub" {
  paints = Kind.all.map(kind => of_kind(kind))
  others = flow_colors()
    + [stub_color]
    + paints.map(own => own.dark)
    + paints.map(own => own.for_plain_stub().fill)
  for other in others { expect stands_out(storage.fill, other) }
}

test "every dark color has a contrast of over 4.5 to 1 with the page" {
  dark = of_kind(each(Kind.all)).dark
  luminance = 0.2126 * light(dark.red) + 0.7152 * light(dark.green) + 0.0722 * light(dark.blue)
  expect 1.05 / (luminance + 0.05) > 4.5
}
