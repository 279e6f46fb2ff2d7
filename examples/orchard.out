Family tree
  r1 [..) 81 bytes, split on n1 at 1 ms
  ├─ r2 [..fig) 41 bytes, split on n1 at 2 ms
  │  ├─ r4 [..cherry) 8 bytes, merged into r8 on n3 at 541 ms
  │  └─ r5 [cherry..fig) 12 bytes, merged into r8 on n3 at 541 ms
  └─ r3 [fig..) 40 bytes, split on n3 at 10 ms
     ├─ r6 [fig..lemon) 18 bytes, lives on n3
     └─ r7 [lemon..) 22 bytes, lives on n2
  r4 + r5 = r8 [..fig) 20 bytes, lives on n3

Ranges at the end
  r8 [..fig) 2 rows on n3
  r6 [fig..lemon) 2 rows on n3
  r7 [lemon..) 2 rows on n2

Crashes
  332 ms: n1 crashed on merge released, until 532 ms

Scan of [..) by ann, 100 to 155 ms: 8 rows, 4 pages, 5 refusals, 0 retries
  apple red
  banana yellow
  cherry red
  damson purple
  fig green
  grape green
  lemon yellow
  mango orange

Scan of [..grape) by ann, 390 to 566 ms: 3 rows, 2 pages, 5 refusals, 3 retries
  apple red
  damson purple
  fig green
