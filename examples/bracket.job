30 24
1600 2000 15
4700 2600 40
1050 650 15
200 2650 60
5950 1950 15
1500 3400 60
2400 1850 15
5350 750 25
1450 250 25
5200 1800 15
1150 2050 25
4100 2450 15
5500 3950 25
4350 2550 60
1650 1200 15
3100 1850 15
5300 3600 25
100 1950 60
4600 2050 60
1300 2700 40
3900 1900 40
2950 1100 15
2050 1750 15
600 350 40
