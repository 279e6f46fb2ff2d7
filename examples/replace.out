Nodes at the end
  n1 0 ranges, 0 rows, 0 bytes, out of service
  n2 2 ranges, 2 rows, 24 bytes
  n3 2 ranges, 2 rows, 17 bytes
