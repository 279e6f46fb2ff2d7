# n3 starts out of service, and takes over from n1.
nodes 3
split-at 20
merge-below 0
balance-within 0

row apple red
row banana yellow
row cherry red
row damson purple

at 100 join n3
at 200 drain n1
