District Harbour: 3 seats, quota 200
  1-2: Birch (300 / 200 - 0), Pine (300 / 200 - 0)
  3: DECIDED for Birch, in a tie between Birch (300 / 200 - 1), Pine (300 / 200 - 1)

District Hill: 2 seats, quota 200
  1: Oak (240 / 200 - 0)
  2: Pine (100 / 200 - 0)

Compensation: 2 seats
  1: Pine (400 / 3)
  2: DECIDED for Oak, in a tie between Birch (360 / 3), Oak (240 / 2)

Party  Votes  District  Compensation  Seats
Pine     400         2             1      3
Birch    360         2             0      2
Oak      240         1             1      2

7 seats: 7 awarded (2 by tie decision), 0 awaiting a tie decision
