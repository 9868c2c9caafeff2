# Notes
## Open questions about the spec
None.

## Rules that must always hold
1. A network crosses a cable only when both ports allow it, and the cable is neither cut nor idle.
2. The active links never form a loop.
3. The same priorities always choose the same links, whatever order things were drawn in.
4. A spare that lacks a network is never counted as protection for it, and one that would keep anyone
   on it after one cut is never listed as no protection.
5. Everyone who has a port for a network and is cut off from it is shown as stranded, and nobody else is.
6. A removal never takes a network from anyone without my being told.
7. My drawing is never lost or overwritten without my being told. Stopping the program while it's busy
   never loses an edit that I made before.
8. With a network lit, in a window of 80 by 24 or larger, I can always see how many are stranded and
   how many cables are unprotected, and those numbers agree with the findings.
9. A list that's cut short never looks complete.
10. A repair plan is enough and no more. Each device that it serves has the network now and after any
    one cut, wherever opening ports on cables between switches would achieve that without breaking
    rule 11. Without any one of its additions, that fails or a changed switch is stranded.
11. Applying a plan takes a network from nobody, strands nobody new and changes no locked cable. It
    changes just what the page listed, and leaves just what the page said.
12. Locking a cable never changes the active links, whom a network reaches, or what's unprotected.

## Other rules
SPEC.md and README.md give the rest.

### Editing
- No two nodes share a name or a spot, and the sheet has 100 by 100 spots. Networks are 1 to 4094,
  ports 1 to 4095, and priorities 0 to 65535.
- Names are compared and sorted byte by byte, so two that only look alike are different.
- A cable needs a switch at one end. A new one isn't locked, and its ports allow all networks, or just
  the lit one if it goes to a device.
- A blank field stands for the dim text in it. Any field shows all its text, dim or not, or has `…` at
  each end where some is hidden. The one being typed in shows the cursor, and the others their start.
- `D` removes without asking, but a network's source can't be removed.
- Any cable can be cut or locked. Both are saved and undone like any edit, and a lock lasts when its
  cable is edited, cut or mended. Undo lasts until the program ends.

### Links and protection
- Each part of the diagram that's joined up has its own root. A cable's cost is 802.1D-2004's.
- A drawing has no MAC addresses, so of two equal priorities the first name wins, and renaming a switch
  can change the links. Between ways of equal cost, a switch takes the neighbor with the lower priority,
  then the first name, then that neighbor's lower port.
- A device uses its lowest working port whatever that allows, and its other cables are spares. Selecting
  one that would reach more says to draw a device for each cable.
- A port that allows "all" has every network. With none lit, the stranded of every network are marked.
- Protection is against one more cut, and not against a switch failing.
- A spare "would take over without it" only if, after the cut, it's on the way from the source to
  someone who'd be stranded.
- The findings name everyone whom a partial backup would keep, over all cuts, in the order of `Reaches`.
  The drawing and the side panel don't mark partial backups.
- Selecting a device's only cable says what its cut would do, even if it isn't listed as unprotected.
- The notice after a cut or a removal covers every added network, lit or not, and shortens more than
  four names to three and a count. Undo and redo give no notice.

### The screen
- The side panel gives the networks, the stranded, the unprotected, the spares that would save it, and
  the legend. The unprotected and the spares are only given with a network lit, even if there are none.
- Those three counts and `No room for N signs` get their rows first. The other rows go to up to six
  networks, then to each list in order, and last to the legend. A window under 80 by 24 shows what fits,
  and a dialog or a page covers the panel.
- A list that's cut short ends in a row that begins with `…`, or has `…` after its heading. The legend,
  or the list of networks, is left out if it has no room at all.
- A notice takes at most 3 rows, and "Not saved" at most 11. A longer one ends in `…`.
- In a crowded drawing, lines may run together, and Tab shows each by itself. A port's number is drawn
  whole or not at all. A `ø` is left out where cables share its cell, or its own cable's `▲` needs it.
- `X`, `▲`, `+` and `?` get their cells in that order. The side panel and the export say how many signs
  had no room.
- A name that's too wide for its box loses its middle, so two boxes may look alike.
- "locked" comes before a selected cable's name, so that long names can't hide it. The drawing, the
  side panel, the findings and the diagram's export don't show locks.

### Repair plans
- A plan serves only the devices that it could give the network today. So one that a lock blocks today
  gets no ports, even for its ways after a cut.
- After a cut, it goes by the links that would then be chosen. It adds nothing for a cut that leaves a
  device no way, or a way on which a device's cable or a locked one lacks the network.
- It also has the ports on today's way to each switch that it changes. If a lock blocks that way, the
  switch is changed only if it's stranded already, and it stays so. Otherwise no way through it gets
  any ports, even one with no lock on it, and the plan lists that cut as a risk.
- Each network that a port gains has one reason: a device that needs it today, or else one that needs
  it after a cut, or else a switch that would be stranded. Among several, the first cut by name is
  given, and the first device or switch by name.
- Its ports are in the port list's order. What would remain covers just its networks, and lists each
  node or cable once. Risks to devices go by how many devices, networks by number, and all else by name.
- A cable that's a risk to devices on one network, and only to switches on another, is listed among
  the risks to devices. The second network is marked "switches only".
- Its lines break only at a space or after a comma, so a number is never split. A node's "Ports:" lines
  on the screen may split one.
- With no ports to change, `y` does nothing, and the plan stays open. It also stays open after `w`,
  whether that works, fails or is canceled.

### Files
- If an edit can't be saved, because the file can't be written or another program has changed it, the
  screen says "Not saved". After any edit, the file is checked again on leaving. If it lacks the work,
  that goes to unsaved-N.json in the working folder, or else to standard output, and the exit code is 1.
- A signal or a closed terminal ends a wait, and the program leaves in that same way, with any edit whose
  results it was working out. An unfinished export isn't written.
- A link in the working folder to a diagram outside it is refused, and the limits in package.stet
  aren't to be widened for that. Naming the real file works.
- An export or a plan's file goes in the working folder. It asks before replacing a file, and never
  takes the diagram's own, even before that has been saved.
