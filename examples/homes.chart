title: Homes built last year

series: New homes
  counts: homes
  outline: 50,0 100,46 88,46 88,96 12,96 12,46 0,46
  hole: 40,56 60,56 60,80 40,80

  Northfield = 2,340
  Old Town = 430
