opening 6 2

piece ghost
  at 0 0 3
  slide 5
  secret
  |G

piece cloth
  at 0 2 1
  fly -2
  |~~~~~~

scene Dusk

scene Midnight
  set ghost 5
