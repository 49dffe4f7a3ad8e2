gate,tick,duration
0,119210,231
0,120034,912
1,138561,352
2,150222,74
2,150610,301
3,162088,284
3,301500,1980
2,379020,2040
0,420517,874
1,438402,338
1,457110,1950
3,460655,270
3,461190,69
0,534800,2010
2,640300,1420
1,740950,371
2,753620,322
3,765840,310
