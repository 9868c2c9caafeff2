DRAW
  arrows or h j k l   move the cursor
  s, d                place a switch, or a device
  c                   start a cable here, and press c at its other end
  Tab, Shift-Tab      go through the cables of the node at the cursor
  e or Enter          edit the node, or label the selected cable's ports
  m                   move the node
  D or Delete         remove the node, or the selected cable
  u, U                undo, redo
  /                   find a node by part of its name

NETWORKS
  n                   add a network, whose source is at the cursor
  N, R                edit the lit network, or remove it
  1 to 9, ] and [     light one network
  0                   light none, and show which links are active

WHAT IF
  x, X                cut or mend the selected cable, or mend them all

REPAIR
  f                   plan which ports to change, for the lit network,
                      or for every network if none is lit
  y                   in the plan: apply it to the drawing, as one edit
  w                   in the plan: write it to a file, as text
  Esc                 in the plan: leave, with nothing changed
  L                   lock the selected cable, so that a plan leaves it
                      alone, or unlock it

RESULTS
  p                   read the port list, and every network's findings
  w                   export the diagram with both of those, as text
  q                   quit. Every change has already been saved.

THE DRAWING
  ╔══╗ a switch    ╭──╮ a device    The numbers on a box are its ports.
  *     the root switch
  !     stranded: it has a port for the network, which doesn't reach it
  ━━━   carries the lit network
  ───   active, but doesn't carry it
  ╌╌╌   idled to prevent a loop
  ╌+╌   idle, and would save the network if another cable were cut
  ╌?╌   idle, though it would take the network to the stranded
  ·X·   cut
  ▲     unprotected: cutting this cable would strand someone
  ø     this port doesn't allow the lit network
