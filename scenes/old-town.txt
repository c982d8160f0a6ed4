# A backdrop 16 meters by 9, measured in centimeters from its bottom left corner.
backdrop 1600 900
cloud 800,850

roof Tannery: 0,110 70,150 140,110
roof Bakery: 140,95 160,95 160,130 175,130 175,105 215,140 280,95
roof Granary: 280,150 305,195 385,195 410,150
roof St Anne's nave: 430,120 450,175 590,175 590,120
spire St Anne's spire: 560,370 wide 60 tall 150
roof Cottages: 590,80 640,115 690,80 735,110 750,100 750,125 765,125 765,90 780,80
roof Market hall: 820,90 850,135 950,135 980,90
roof Town hall: 980,160 1020,160 1020,195 1035,230 1055,250 1080,260 1105,250 1125,230 1140,195 1140,160 1180,160
rod Town hall rod: 1080,360
roof Inn: 1180,105 1235,160 1290,105 1330,105
roof Mill: 1345,130 1400,165 1400,130 1455,165 1455,130 1480,130 1485,280 1510,280 1515,130 1600,130
rod Mill chimney rod: 1500,335
