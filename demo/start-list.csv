athlete,start
Keisha Campbell,0:12
Dane Brown,
Tamara Reid,1:12
