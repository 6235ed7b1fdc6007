title: What the totals are made of
note: An icon where parts meet is divided by area. These numbers are made up.

series: New homes
  counts: homes
  outline: 50,0 100,46 88,46 88,96 12,96 12,46 0,46
  part: #1f6f8b Social
  part: Shared
  part: Market

  Leeds = 630 + 25 + 1,685
  York = 0 + 400 + 30

series: Bottles recycled
  counts: bottles
  size: 44
  block: 10
  fill: up
  outline: 13,0 25,0 25,6 24,6 25,24 34,35 38,45 38,96 34,100 4,100 0,96 0,45 4,35 13,24 14,6 13,6
  part: #3b7a45 Green glass
  part: #8a5a2b Brown glass
  part: #6d9db5 Clear glass

  Leeds = 812,000 + 305,500 + 640,000
  York = 410,000 + 12,000 + 15,000
