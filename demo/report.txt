Run 1 at 0:12: Keisha Campbell
   gate    tick  seconds   m/s
    0 m  120034
   10 m  138561   1.8527  5.40
   20 m  150610   1.2049  8.30
   30 m  162088   1.1478  8.71
  total           4.2054

Run 2 at 0:42: Dane Brown
   gate    tick  seconds   m/s
    0 m  420517
   10 m  438402   1.7885  5.59
   20 m
   30 m  460655   2.2253  8.99  from 10 m
  total           4.0138

Run 3 at 1:14: Tamara Reid
   gate    tick  seconds   m/s
    0 m
   10 m  740950
   20 m  753620   1.2670  7.89
   30 m  765840   1.2220  8.18
  total           2.4890        only 10 m to 30 m
  doubtful: the start gate missed it

Discarded:
    at  gate    tick  lasted  reason
  0:11   0 m  119210  0.0231  hand
  0:15  20 m  150222  0.0074  hand
  0:30  30 m  301500  0.1980  walking back
  0:37  20 m  379020  0.2040  walking back
  0:45  10 m  457110  0.1950  walking back
  0:46  30 m  461190  0.0069  hand
  0:53   0 m  534800  0.2010  walking back
  1:04  20 m  640300  0.1420  fits no run
