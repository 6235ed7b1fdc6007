title: Homes built, ten years apart
note: A house stands for the same number of homes in both years. These numbers are made up.

series: 2015
  counts: homes
  unit: same as 2025
  outline: 50,0 100,46 88,46 88,96 12,96 12,46 0,46

  Leeds = 1,400
  York = 600

series: 2025
  counts: homes
  outline: 50,0 100,46 88,46 88,96 12,96 12,46 0,46

  Leeds = 2,340
  York = 430
