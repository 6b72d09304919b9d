District Harbour: 6 seats, quota 380.5
  1: Pine (1112 / 380.5 - 0)
  2: Birch (735 / 380.5 - 0)
  3: Pine (1112 / 380.5 - 1)
  4: Birch (735 / 380.5 - 1)
  5: Pine (1112 / 380.5 - 2)
  6: Oak (335 / 380.5 - 0)

District Old Town: 5 seats, quota 393.2
  1: Birch (808 / 393.2 - 0)
  2: Pine (585 / 393.2 - 0)
  3: Oak (491 / 393.2 - 0)
  4: Birch (808 / 393.2 - 1)

Compensation: 3 seats
  1: Pine (1697 / 5^0.9)
  2: Birch (1543 / 5^0.9)
  3: Pine (1697 / 6^0.9)

Party  Votes  District  Compensation  Seats
Pine    1697         4             2      6
Birch   1543         4             1      5
Oak      826         2             0      2
Rowan    183         0             0      0

13 seats: 13 awarded, 0 awaiting a tie decision
