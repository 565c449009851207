# A dry year, in which the dam and the aquifer were drawn down.
title: A dry year
unit: GL

source: Hills
source: Aquifer
river: Hume Dam
river: Weir
town: Millbrook
farm: Rice
wetland: Heron Marsh
evaporation: Air
outlet: Sea

Hills -> Hume Dam: 900
Hume Dam -> Weir: 1260
Hume Dam -> Air: 70
Weir -> Millbrook: 100
Millbrook -> Sea: 60
Weir -> Rice: 350
Aquifer -> Rice: 150
Weir -> Heron Marsh: 300
Heron Marsh -> Air: 120
Weir -> Sea: 480

storage: Hume Dam: 1650 to 1220
storage: Aquifer: 5000 to 4910
storage: Heron Marsh: 0 to 100
