title: Mill Creek
unit: ML

source: Springs
river: Weir
town: Millbrook
wetland: Heron Marsh

Springs -> Weir: 500
Weir -> Millbrook: 120
Weir -> Heron Marsh: 350
