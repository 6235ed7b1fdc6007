title: A year in four neighborhoods
note: The last figure in a row is cut by area, so its share of the ink is its share of the unit. These numbers are made up.

series: New homes
  counts: homes
  outline: 50,0 72,20 72,6 84,6 84,31 100,46 88,46 88,96 12,96 12,46 0,46
  hole: 24,56 44,56 44,76 24,76
  hole: 56,56 76,56 76,90 56,90

  Northfield = 2,340
  Harbor Side = 1,275
  Old Town = 430
  Mill Lane = 860

series: Bottles recycled
  counts: bottles
  size: 44
  block: 10
  fill: up
  outline: 13,0 25,0 25,6 24,6 25,24 34,35 38,45 38,96 34,100 4,100 0,96 0,45 4,35 13,24 14,6 13,6
  hole: 7,54 31,54 31,78 7,78

  Northfield = 1,180,000
  Harbor Side = 1,935,000
  Old Town = 642,000
  Mill Lane = 327,500

// The tree is three triangles and a trunk, which overlap.
series: Trees planted
  counts: trees
  size: 44
  lines: 1
  outline: 36,0 56,32 16,32
  outline: 36,16 64,58 8,58
  outline: 36,36 72,84 0,84
  outline: 30,70 42,70 42,100 30,100

  Northfield = 365
  Harbor Side = 120
  Old Town = 62
  Mill Lane = 690
