// The Haunted Hall: a ghost has to get about without being seen from any seat.
opening 24 8
clutch 1

seat left -40 0
seat right 40 0
seat balcony 0 30

paint # 8a5a2b
paint H 9a9aa5
paint G ffffff
paint o ffd23f
paint . 2b2f66

// The script never asks for the screen. The planner slides it to where it hides the ghost from all.
piece screen
  at -8 0 3
  slide 32
  |########
  |########
  |########
  |########
  |########

// From a seat, a thick piece shows its side.
piece pillar
  at 17 0 2
  layer 1
  |HH
  |HH
  |HH
  |HH
  |HH
  |HH
  layer 3
  |::
  |::
  |::
  |::
  |::
  |::

piece ghost
  at 8 -3 7
  fly 3
  secret
  mark down 0
  mark up 3
  | G
  |GGG
  |G G

// The lamp moves in the wings, where only the left seat can see it.
piece lamp
  at 25 6 9
  fly 1
  secret
  mark low 0
  mark high 1
  |o

piece wall
  at -4 0 10
  |................................
  |................................
  |................................
  |................................
  |................................
  |................................
  |................................
  |................................

scene An empty hall

scene The ghost appears
  set ghost up

scene The lamp is raised
  set lamp high
