// The Lighthouse Keeper's Day: a play in five scenes.
opening 64 32
clutch 2

paint . 9fd3f0
paint : c8e8f5
paint ` 141c44
paint ' 2b2f66
paint * fff3c0
paint O ffd23f
paint o f2f0d8
paint @ ffffff
paint % d5dcea
paint & 2e7d32
paint 8 55a843
paint H 6b4423
paint ^ 8dbb6a
paint n 6f9f5c
paint " 4f9a3a
paint ~ 2a6fb5
paint w 1b4f8f
paint R d23b32
paint T c9953f
paint W f4ead2
paint # 5d5a66
paint S 35c29a
paint s 17806a
paint + f28ab2

// Two wings slide in the front groove.
piece oak
  at -18 0 1
  slide 16
  mark off 0
  mark on 16
  |     &&&&&&
  |   &&&88&&&&&&
  | &&&8888&&&88&&
  |&&&&&88&&&8888&&
  |&&88&&&&&&&88&&&&
  |&8888&&&88&&&&&&&
  |&&88&&&8888&&&8&&
  |&&&&&&&&88&&&888&
  | &&&H&&&&&&&&&8&
  |  &&HH&&&H&&&&&
  |    HH  HH &&
  |    HHHHH
  |    HHHH
  |    HHH
  |    HHH
  |    HHH
  |    HHH
  |    HHH
  |    HHH
  |    HHH
  |   HHHHH
  |  HHHHHHH

piece pine
  at 65 0 1
  slide -13
  mark off 0
  mark on 13
  |      &
  |      &
  |     &8&
  |     &8&
  |    &&88&
  |     &8&&
  |    &&88&&
  |   &&&888&&
  |    &&&8&&
  |   &&&888&&
  |  &&&&8888&&
  |   &&&&88&&
  |  &&&&8888&&
  | &&&&&88888&&
  |  &&&&&88&&&
  | &&&&&88888&&
  |&&&&&&888888&
  |     HHH
  |     HHH
  |     HHH
  |     HHH

// The sea comes up through the floor.
piece waves
  at 0 -6 2
  fly 6
  pace 2
  motors B C
  mark down 0
  mark up 6
  | @@@@      @@@@      @@@@      @@@@      @@@@      @@@@      @@@
  |~~~~~~    ~~~~~~    ~~~~~~    ~~~~~~    ~~~~~~    ~~~~~~    ~~~~
  |~~~~~~~~~~~~~~~~~~~~~~~~~~~~~~~~~~~~~~~~~~~~~~~~~~~~~~~~~~~~~~~~
  |~wwww~~~~~~wwww~~~~~~wwww~~~~~~wwww~~~~~~wwww~~~~~~wwww~~~~~~www
  |wwwwww~~~~wwwwww~~~~wwwwww~~~~wwwwww~~~~wwwwww~~~~wwwwww~~~~wwww
  |wwwwwwwwwwwwwwwwwwwwwwwwwwwwwwwwwwwwwwwwwwwwwwwwwwwwwwwwwwwwwwww

piece boat
  at -15 4 3
  slide 80
  mark off 0
  mark near 18
  mark away 80
  |      HRR
  |      H
  |     WHW
  |    WWHWW
  |   WWWHWWW
  |  WWWWHWWWW
  | WWWWWHWWWWW
  |      H
  |RRRRRRRRRRRRRR
  | HHHHHHHHHHHH
  |  HHHHHHHHHH

// The script never asks for the cloud. The planner brings it in to hide things behind.
piece cloud
  at 40 32 4
  fly -32
  mark out 0
  |          @@@@@@
  |        @@@@@@@@@@
  |       @@@@@@@@@@@@
  |      @@@@@@@@@@@@@%
  |      @@@@@@@@@@@@@%@@@
  |     @@@@@@@@@@@@@@%%@@@
  |    @@@@@@@@@@@@@@@%%@@@@
  |  @@@@@@@@@@@@@@@@@%%@@@@%
  | @@@@@@@@@%@@@@@@@@%%@@@@%%
  | @@@@@@@@@%@@@@@@@@%%@@@@%%
  |@@@@@@@@@@%%@@@@@@%%%@@@@%%
  |@@@@@@@@@@%%@@@@@%%%@@@@@%%
  |@@@@@@@@@@%%@@@@%%%%@@@@@%%
  |@@@@@@@@@%%%@@@%%%%@@@@@%%%
  | @@@@@@@@%%%%%%%%%@@@@@%%%
  | %%%%%%%%%%%%%%%%%%%%%%%%
  |  %%%%%%%%%%%%%%%%%%%%%%
  |    %%%% %%%%%%%%%%%%%%

// The hedge stands where the turntable swings, so their moves have to be timed.
piece hedge
  at 64 0 10
  slide -29
  mark off 0
  mark on 29
  |  8+88 88+8
  | 8888+8888888
  |8+88&888+88+88
  |&88&&&88&&88&&
  |&&&&&&&&&&&&&&

// A turntable, with the keeper's cottage on one face and the light on the other.
piece revolve
  at 20 0 14
  turn 24
  pace 2
  motors A
  mark cottage 0
  mark light 12
  layer 2
  |         RR
  |       RRRRRR
  |       #....#
  |       #....#
  |      ########
  |       WWWWWW
  |      TTTTTTTT
  |    TTTTTTTTTTTT
  |   TTTTTTTTTTTTTT
  |  TTTTTTTTTTTTTTTT
  | TTTTTTTTTTTTTTTTTT
  |  WWWWWWWWWWWWWWWW
  |  WW..WWWHHHWW..WW
  |  WW..WWWHHHWW..WW
  |  WWWWWWWHHOWWWWWW
  |  WWWWWWWHHHWWWWWW
  |  WWWWWWWHHHWWWWWW
  |""""""""""""""""""""
  |""""""""""""""""""""
  layer 2
  |         RR
  |       RRRRRR
  |       #OOOO#
  |       #OOOO#
  |      ########
  |       WWWWWW
  |      #RRRRRR#
  |    ###RRRRRR###
  |   ####WW##WW####
  |  #####WWWWWW#####
  | ######RRRRRR######
  |  #####RRRRRR#####
  |  #%###WWHHWW##%##
  |  ##%##WWHHWW###%#
  |  ################
  |  ####%%######%###
  |  ################
  |####################
  |####################

// Nobody may see the serpent rise.
piece serpent
  at 46 -13 28
  fly 15
  secret
  mark down 0
  mark up 15
  |   R R
  |  SSSSS
  |SSSOSSSR
  |SSSSSSS
  | @@ SSSR
  |SSSSSSS
  |    SSSR
  |   sSSS    R R
  |   sSS    SSSSS
  |  sSSS   SSsssSS
  |  sSSS   SSs sSS
  |  sSSS   SSs sSS
  |  sSSS   SSs sSS

// No scenery can get in front of the moon, so it needs the curtain.
piece moon
  at -8 23 30
  slide 22
  secret
  mark off 0
  mark on 16
  |  ooo
  | ooo
  |ooo
  |ooo
  |ooo
  | oooo  o
  |  ooooo

piece hills
  at 0 -10 31
  fly 10
  mark down 0
  mark up 10
  |^^^^^^^^^^^^^                                          ^^^^^^^^^
  |^^^^^^^^^^^^^^^^^                                  ^^^^^^^^^^^^^
  |^^^^^^^^^^^^^^^^^^^^                            ^^^^^^^^^^^^^^^^
  |^^^^^^^^^^^^^^^^^^^^^^^                      ^^^^^^^^^^^^^^^^^^^
  |^^^^^^^^^^^^^^^^^^^^nnnnnnnnnnnnnnn      ^^^^^^^^^^^^^^^^^^^^^^^
  |^^^^^^^^^^^^^^^^nnnnnnnnnnnnnnnnnnnnnn^^^^^^^^^^^^^^^^^^^^^^nnnn
  |^^^^^^^^^^^^^nnnnnnnnnnnnnnnnnnnnnnnnnnnnn^^^^^^^^^^^^^^^nnnnnnn
  |nnnnnnnnnnnnnnnnnnnnnnnnnnnnnnnnnnnnnnnnnnnnnnnnnnnnnnnnnnnnnnnn
  |""""""""""""""""""""""""""""""""""""""""""""""""""""""""""""""""
  |""""""""""""""""""""""""""""""""""""""""""""""""""""""""""""""""

// The day cloth hangs in front of the night sky, which never moves.
piece day
  at 0 0 33
  fly 32
  mark in 0
  mark out 32
  |................................................................
  |................................................................
  |............................................OOOO................
  |...........................................OOOOOO...............
  |..........................................OOOOOOOO..............
  |..........................................OOOOOOOO..............
  |..........................................OOOOOOOO..............
  |..........................................OOOOOOOO..............
  |...........................................OOOOOO...............
  |............................................OOOO................
  |................................................................
  |................................................................
  |................................................................
  |................................................................
  |................................................................
  |................................................................
  |................................................................
  |................................................................
  |.:.:.:.:.:.:.:.:.:.:.:.:.:.:.:.:.:.:.:.:.:.:.:.:.:.:.:.:.:.:.:.:
  |:.:.:.:.:.:.:.:.:.:.:.:.:.:.:.:.:.:.:.:.:.:.:.:.:.:.:.:.:.:.:.:.
  |.:.:.:.:.:.:.:.:.:.:.:.:.:.:.:.:.:.:.:.:.:.:.:.:.:.:.:.:.:.:.:.:
  |::::::::::::::::::::::::::::::::::::::::::::::::::::::::::::::::
  |::::::::::::::::::::::::::::::::::::::::::::::::::::::::::::::::
  |::::::::::::::::::::::::::::::::::::::::::::::::::::::::::::::::
  |::::::::::::::::::::::::::::::::::::::::::::::::::::::::::::::::
  |::::::::::::::::::::::::::::::::::::::::::::::::::::::::::::::::
  |::::::::::::::::::::::::::::::::::::::::::::::::::::::::::::::::
  |::::::::::::::::::::::::::::::::::::::::::::::::::::::::::::::::
  |::::::::::::::::::::::::::::::::::::::::::::::::::::::::::::::::
  |::::::::::::::::::::::::::::::::::::::::::::::::::::::::::::::::
  |::::::::::::::::::::::::::::::::::::::::::::::::::::::::::::::::
  |::::::::::::::::::::::::::::::::::::::::::::::::::::::::::::::::

piece night
  at 0 0 34
  |````````````````````````````````````````````````````````````````
  |````````````````*``````````````*````````````````````````````````
  |`````````````````````````````````````````````````*`*````````````
  |````````````*``````````````````````````````````*````````````````
  |````````````````````````````````````````````````````````````````
  |`*``````````````````````````````````````````````````````````````
  |````*```````````````````````````````````````````````````````````
  |`*```*``````````````````````*```````````````````````````````````
  |````````````````````````````````````````````````````````````````
  |````````````````````````````````````````````````````````````````
  |``````````*````````````````**```````````````````````````````````
  |``````````````````````````````*`*``````````````*````````*```````
  |````````````````````````````````````````````*```````````````````
  |``````````*`````````````````````*```*```````````````````````````
  |````````````````*````````````````````````````````*``````````````
  |````````````````````````````````````````````````````````````````
  |````````````````````````*```````````````````````````````````````
  |````````````````````````````````````````````````````````````````
  |``````````````````````````````````````````````````````````````*`
  |'`'`'`'`'`'`'`'`'`'`'`'`'`'`'`'`'`'`'`'`'`'`'`'`'`'`'`'`'`'`'`'`
  |`'`'`'`'`'`'`'`'`'`'`'`'`'`'`'`'`'`'`'`'`'`'`'`'`'`'`'`'`'`'`'`'
  |'`'`'`'`'`'`'`'`'`'`'`'`'`'`'`'`'`'`'`'`'`'`'`'`'`'`'`'`'`'`'`'`
  |''''''''''''''''''''''''''''''''''''''''''''''''''''''''''''''''
  |''''''''''''''''''''''''''''''''''''''''''''''''''''''''''''''''
  |''''''''''''''''''''''''''''''''''''''''''''''''''''''''''''''''
  |''''''''''''''''''''''''''''''''''''''''''''''''''''''''''''''''
  |''''''''''''''''''''''''''''''''''''''''''''''''''''''''''''''''
  |''''''''''''''''''''''''''''''''''''''''''''''''''''''''''''''''
  |''''''''''''''''''''''''''''''''''''''''''''''''''''''''''''''''
  |''''''''''''''''''''''''''''''''''''''''''''''''''''''''''''''''
  |''''''''''''''''''''''''''''''''''''''''''''''''''''''''''''''''
  |''''''''''''''''''''''''''''''''''''''''''''''''''''''''''''''''

scene Morning at the cottage
  hold 30
  set oak on
  set pine on
  set hedge on
  set hills up

scene Out to the light
  within 80
  hold 30
  set oak off
  set pine off
  set hedge off
  set hills down
  set revolve light
  set waves up
  set boat near

scene Something in the mist
  within 100
  hold 30
  set serpent up

scene Flight by moonlight
  hold 30
  set day out
  set moon on
  set boat away

scene Home to bed
  within 120
  hold 30
  set oak on
  set pine on
  set hedge on
  set hills up
  set waves down
  set revolve cottage
  set serpent down
