gate,tick,duration
0,100000,900
1,177000,300
0,180000,900
2,199000,300
3,221000,300
1,260000,300
2,316000,700
3,374000,750
