sites pit crusher yard port

# The port loses every link, and misses two loads.
20 cut port-pit port-crusher port-yard
25 load yard train 101, 8200 t
30 load crusher train 102, 7900 t

# Now only the port can reach a majority, and its log is empty.
60 only port-crusher port-yard
62 load port train 103, 8050 t

# The mine splits in half, so nobody can.
120 only pit-crusher yard-port
125 load pit train 104, 8100 t

160 heal
