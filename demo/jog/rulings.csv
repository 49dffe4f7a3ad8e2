ruling,breaks
confirm,0@100000 60@177000 80@199000 100@221000
confirm,0@180000 60@260000 80@316000 100@374000
