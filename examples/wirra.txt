# An imaginary river. Two of its reaches don't balance, and two flows are too thin to draw.
title: Wirra River water budget, 2025–26
unit: GL

source: Snowmelt
source: Upland rain
source: Groundwater
source: Kōwhai Creek
river: Lake Wirra
river: Gorge
river: Plains reach
river: Lower Wirra
town: Millbrook
town: Port Ellery
town: Quarry camp
farm: Orchards
farm: Rice district
farm: Dairy flats
wetland: Heron Marsh
wetland: Red gum forest
wetland: Frog Hollow
evaporation: Evaporation
outlet: Estuary

Snowmelt -> Lake Wirra: 1150
Upland rain -> Lake Wirra: 720
Lake Wirra -> Gorge: 1610
Lake Wirra -> Millbrook: 120
Lake Wirra -> Evaporation: 140
Millbrook -> Plains reach: 75
Millbrook -> Evaporation: 45
Gorge -> Orchards: 160
Gorge -> Quarry camp: 2
Gorge -> Plains reach: 1448
Kōwhai Creek -> Plains reach: 260
Plains reach -> Rice district: 430
Plains reach -> Dairy flats: 170
Groundwater -> Dairy flats: 60
Plains reach -> Heron Marsh: 280
Plains reach -> Lower Wirra: 770
Heron Marsh -> Evaporation: 170
Heron Marsh -> Lower Wirra: 110
Lower Wirra -> Port Ellery: 85
Lower Wirra -> Red gum forest: 190
Lower Wirra -> Frog Hollow: 3
Lower Wirra -> Estuary: 660
