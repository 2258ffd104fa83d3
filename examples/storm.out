    0  stall: no working leader yet
    5  pit is elected, with 0 loads in its log
    9  pit leads, in round 1
    9  stall ends after 9 ticks
   20  > cut port-pit port-crusher port-yard
   25  > load yard train 101, 8200 t
   30  > load crusher train 102, 7900 t
   30  pit commits #1 from yard: train 101, 8200 t
   35  pit commits #2 from crusher: train 102, 7900 t
   60  > only port-crusher port-yard
   60  stall: no working leader yet
   62  > load port train 103, 8050 t
   64  pit steps down
   66  port is elected, with 2 loads in its log
   71  port leads, in round 2
   71  stall ends after 11 ticks
   75  port commits #3 from port: train 103, 8050 t
  120  > only pit-crusher yard-port
  120  stall: no site can reach a majority
  123  port steps down
  125  > load pit train 104, 8100 t
  160  > heal
  160  stall: no working leader yet
  167  pit is elected, with 3 loads in its log
  171  pit leads, in round 3
  171  stall ends after 51 ticks
  174  pit commits #4 from pit: train 104, 8100 t

leader: pit
committed: 4 loads (known at pit 4, crusher 4, yard 4, port 4)
