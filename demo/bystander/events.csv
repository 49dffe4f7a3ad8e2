gate,tick,duration
0,92000,2000
0,100000,900
1,118000,350
2,130000,300
3,141000,280
