# The table starts as one range on n1, and is already big enough to split.
nodes 3
split-at 40
merge-below 15
page 2

row apple red
row banana yellow
row cherry red
row damson purple
row fig green
row grape green
row lemon yellow
row mango orange

# Ann learns the boundaries, which Bob's deletes then make outdated.
at 100 ann: scan
at 300 bob: delete banana
at 300 bob: delete cherry

# The merge is interrupted when one node has given its range up, and the other doesn't know yet.
at 300 on merge released crash sender for 200
at 390 ann: scan to grape
