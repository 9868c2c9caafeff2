# Notes
## Open questions about the spec
None.

## Rules that must always hold
1. A network crosses a cable only when both ports allow it, and the cable is neither cut nor idle.
2. The active links never form a loop.
3. The same priorities always choose the same links, whatever order things were drawn in.
4. A backup link that lacks a needed network is never counted as protection.
5. Everyone who is cut off from a network is shown as stranded, and nobody else is.
6. My drawing is never lost or overwritten without my being told.
7. With a network lit, in a window of 80 by 24 or larger, I can always see how many are stranded and
   how many cables are unprotected, and those numbers agree with the findings.
8. A list that's cut short never looks complete.
9. A repair plan is enough and no more. Each device that it serves has the network now and after any
   one cut, wherever opening ports on unlocked cables between switches would achieve that without
   breaking rule 10. Without any one of its additions, that fails or a changed switch is stranded.
10. Applying a plan takes a network from nobody and strands nobody new. It changes just what the page
    listed, and leaves just what the page said.
11. A plan never changes a locked cable.
12. Locking a cable never changes the active links, whom a network reaches, or what's unprotected.
13. Stopping the program while it's busy never loses an edit that I made before.
14. A spare that would keep anyone on a network after one cut is never listed as no protection for it.
15. A removal never takes a network from anyone without my being told.

## Other rules
- There's one spanning tree for all networks (802.1D, or RSTP).
- Equal priorities are settled by name, since a drawing has no MAC addresses, and the name that sorts
  first wins. Names are compared byte by byte, so two that only look alike are different.
- Each network has one source, such as its gateway or server, which the administrator chooses.
- A cable's cost is 802.1D-2004's for its speed. Between ways of equal cost, a switch takes the
  neighbor with the lower priority, then the first name (byte by byte), then that neighbor's lower
  port. So renaming a switch can change the links if priorities tie.
- Each part of the diagram that's joined up has its own root.
- A device never passes traffic on. If it has several cables, it uses its lowest port that isn't
  cut, whatever that allows, and the others are spares. One that really uses several at once is
  drawn as a device for each cable, and selecting a spare that would reach more says so. A cable
  needs a switch at one end.
- Switches can be stranded too. A port that allows "all" has every network, and a node with no
  cables has none. With no network lit, the stranded of every network are marked.
- A cable is protected only if nobody at all would lose the network, not even a switch. Protection
  is against one more cut, and not against a switch failing.
- A spare "would take over without it" only if, after the cut, it's on the way from the source to
  someone who'd be stranded.
- A spare is a partial backup if it protects no cable, but someone who has the network now would, after
  some one cut, still have it over that spare. The findings name everyone it would keep, over all cuts,
  in the order of `Reaches`. Only they and the selected cable say so, and it isn't protection.
- A device's only cable isn't listed as unprotected, unless that device is the source. Selecting it
  still says what its cut would do.
- After a node or a cable is removed, the notice names those who remain and have lost a network, even if
  they have no cables left and so aren't stranded. Like a cut's, it covers every added network, lit or
  not, and shortens more than four names to three and a count.
- Only networks that were added with `n` are lit or reported, whatever the ports allow. A network's
  source can't be removed.
- A new cable's ports allow all networks, or just the lit one if it goes to a device. A blank field
  stands for the dim text in it.
- In any form or question, a field shows all its text, or has `…` at each end where some is hidden. So
  does its dim text. The field that's being typed in shows the cursor, and the others their start.
- No two nodes share a name or a spot, and the sheet has 100 by 100 spots. Networks are 1 to 4094,
  ports 1 to 4095, and priorities 0 to 65535.
- Where cables are crowded, their lines may run together. Tab shows each by itself.
- The side panel gives the networks, the stranded, the unprotected, the spares that would save it,
  and the legend. The unprotected and the spares are only given with a network lit, and then even if
  there are none.
- Those three counts and `No room for N signs` get their rows first, so from 80 by 24 up they show
  whatever the lists, a notice or "Not saved" need. A smaller window shows what fits. A dialog or a
  page that you open covers the panel until you close it.
- The other rows go to up to six networks, then to each list in order, and last to the legend. A
  list that's cut short ends in a row that begins with `…`, or has `…` after its heading. The legend,
  or the list of networks, is left out if it has no room at all.
- A notice takes at most 3 rows, and "Not saved" at most 11. A longer one ends in `…`.
- A crowded drawing may leave out a `ø` or a port's number. A number is drawn whole or not at all,
  and the port list has them all.
- Each `X`, `▲`, `+` and `?` gets a cell of its own on its cable, in that order of urgency. If all
  of a cable's cells are taken, the side panel and the export say how many signs had no room. A `ø`
  is left out where cables share its cell, or where its own cable's `▲` needs it.
- Cuts are saved with the diagram, and can be undone like any edit. Undo lasts until the program ends.
- Any cable can be locked. A lock is saved and undone like any edit, and lasts when its cable is
  edited, cut or mended. New cables, and those in older files, aren't locked.
- A selected cable that's locked has "locked" before its name, so that long names can't hide it. The
  drawing, the side panel, the findings and the diagram's export don't show locks.
- If an edit can't be saved, because the file can't be written or another program has changed it,
  the screen says "Not saved". After any edit, the file is checked again on leaving. If it lacks the
  work, that goes to unsaved-N.json in the working folder, or failing that to standard output, and
  the exit code is 1.
- Saving goes on while the program is busy. A signal or a closed terminal ends the wait, and it leaves
  in the same way, with any edit whose results it was working out. An unfinished export isn't written.
  Ctrl-C is a key like any other, so it waits its turn.
- A link in the working folder to a diagram outside it is refused, and the limits in package.stet
  aren't to be widened for that. Naming the real file works.
- An export goes in the working folder. It asks before replacing a file, and never takes the
  diagram's own, even before that has been saved.
- A plan only adds networks to ports, and only on cables between two switches that aren't cut or
  locked. It serves each device that such changes could give the network today, and no switch for its
  own sake. So a device that a lock blocks today gets no ports, even for its ways after a cut.
- It has the ports that those devices need now, and after any one more cut, over the links that would
  then be chosen. It adds none for a cut that leaves a device no way, or a way that a device's cable
  or a locked one blocks. Those block a way unless both their ports allow the network.
- It also has the ports on today's way to each switch that it changes. If a lock blocks that way, the
  switch is changed only if it's stranded already, and it stays so. Otherwise no way through it gets
  any ports, even one with no lock on it, and the plan lists that cut as a risk.
- Each network that a port gains has one reason: a device that needs it today, or else one that needs
  it after a cut, or else a switch that would be stranded. Among several, the first cut by name is
  given, and the first device or switch by name.
- The plan's ports are in the port list's order. What would remain covers just the plan's networks,
  and lists each node or cable once. Risks to devices go by how many devices, and all else by name,
  byte by byte. Networks go by number.
- A cable that's a risk to devices on one network, and only to switches on another, is listed among
  the risks to devices. The second network is marked "switches only".
- If the diagram has locked cables, the plan ends with all of them, whatever their networks.
- The plan's lines break only at a space or after a comma, so a number is never split.
- With no ports to change, `y` does nothing, and the plan stays open. `w` writes the plan by the
  export's rules, and the plan shows again whether that works, fails or is canceled.
