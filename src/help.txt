CURSOR   Arrows or h j k l   one step, or ten with Shift
         1 2 3               a step of an inch, a foot or five feet
         Tab, Shift-Tab      jump from thing to thing         + -  zoom
DRAW     b  boundary: Enter at each corner, and b at the last.
            For a rectangle, press b at two opposite corners.
         a  aisle, and Enter at its far end    v  another boundary corner
         i  island, and Enter at its far corner
         e  entrance         d  school door    t  tree
CHANGE   [ ]  the angle on the driver's left or right: 90 75 60 45 30 none
         { }  standard or compact stalls on the driver's left or right
         r  reverse an aisle                   o  one-way or two-way
         m  move what's at the cursor          x  remove it
         < >  a tree's clear ground            u U  undo, redo
         z  your town's sizes: Up and Down choose, Left and Right change
LAYOUTS  s  save under a name                  c  compare, open or delete
         p  tape measurements for the crew     q  quit; the drawing is kept
         c then z  copy the chosen layout to the drawing's sizes
THE MAP  C1 corner    A1 aisle    E entrance    D door    ♣ tree    c compact
         &  accessible stall, beside its side space and a light blue path
         !  a stall that cars can't get to, or can't get out from
