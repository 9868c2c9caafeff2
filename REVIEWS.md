# Reviews
## 2027-01-09, at 2dc0d45
Three bugs, all seen in the built program. None is a wrong answer about links, reach or a plan.

### What was tried
- Plans for 3,000 random sites, with locks, cuts, ties, and devices with several cables, against a
  separate model. It checked the ports listed and saved, that the plan is enough, that nobody new is
  stranded, what would remain, and that a second plan is empty. Four sites met the gap in question 1
  below, and the rest agreed.
- 600 runs of 500 random keys, with pastes and odd Unicode, in windows from 1 by 1 to 160 by 50. None
  panicked, and every file that was saved opened again.
- Files that are empty, cut short, linked, piped in, oddly named or changed while open, two copies at
  once, and exports onto links and onto the diagram. Only bug 2 lost any work.
- Long names and lists at 80 by 24, and the times for sites of up to 9,800 nodes or 2,047 networks.

### Bug 1: `p` and `f` take minutes when the ports list their networks one by one
**Input.** This writes a ring of 200 switches, whose ports all allow the 200 networks 10, 20, … 2000.
Open site.json, and press `p`, or `f`.

    import json
    ids = list(range(10, 2001, 10))
    end = lambda node, port: {"node": node, "number": port, "allows": ",".join(map(str, ids))}
    json.dump({
      "nodes": [{"name": f"sw-{i}", "role": {"switch": 32768},
                 "spot": {"column": i % 100, "row": i // 100}} for i in range(200)],
      "cables": [{"a": end(i, 1), "b": end((i + 1) % 200, 2)} for i in range(200)],
      "networks": [{"id": id, "name": "", "source": 0} for id in ids]}, open("site.json", "w"))

**Right answer.** A few seconds. For 200 switches and 200 networks, README.md gives about 2 s for the
findings and 2 to 7 s for a plan. With `all` on every port, this ring takes 2.4 s and 2.3 s, and has the
same plan.

**What it did.** `p` took 103 s and `f` took 106 s, to say "No ports to change." The screen is frozen
meanwhile, and Ctrl-C doesn't stop it.
- With a device on each switch, on a cable that allows `all`, they took 179 s and 273 s.
- With those devices, and only network 1 on the ring's ports, `f` took 190 s. With the networks
  numbered 2 to 201 instead, it took 12 s.
- One ring is the worst shape that was tried. Two cores with 4 rings of 50 took about 20 s for each
  key. With 20 rings of 10 they took 5 or 6 s, against 0.3 s with `all`.

### Bug 2: unsaved work isn't rescued if the terminal is closed while the program is busy
**Input.** Open bug 1's file, and run `echo >> site.json` in another terminal. Press Tab and `L`, and the
screen says "Not saved". Press `p`, and close the frozen terminal 2 s later.

**Right answer.** The work goes to unsaved-1.json, as NOTES.md says it does on leaving. Without the `p`,
closing the terminal does write that file.

**What it did.** It ended 5 s later. There was no unsaved-1.json, and site.json had no lock. An edit is
also lost from a file that nobody has touched, with no "Not saved", if its key and the slow one arrive
together: send Tab, `L` and `f` at once, and 4 s later close the terminal or send SIGTERM. Mending bug 1
won't cover this, since README.md allows 8 to 10 s for other sites.

### Bug 3: a cable's form cuts a list of networks short, with no mark
**Input.** In examples/hospital.json at 80 by 24, press Right, Tab three times, and `e`. Press Ctrl-U, type
`10,20,30,40,50,60,70,80,90,100,110,120,130,140,150,160`, and press Tab, Ctrl-U and Enter, so that both
ports allow those 16 networks. Press `e` again.

**Right answer.** Each field shows its whole list, or shows that there's more. Rule 8 in NOTES.md is "A
list that's cut short never looks complete."

**What it did.** The two equal lists look different, and wards seems to lack 140, 150 and 160:

    Networks at core-a  0,60,70,80,90,100,110,120,130,140,150,160
    Networks at wards   10,20,30,40,50,60,70,80,90,100,110,120,130

The lines under the form had no room for wards' list. The form still holds both lists whole.

### For the owner to decide
These follow NOTES.md, so they aren't counted as bugs, but each could hurt a user.
1. **Should a plan protect a device if that would strand a switch?** This is the open question in
   NOTES.md. Draw switches core (priority 0), a, b and c, with a scanner on c, and network 20 from a.
   The cables core–a and a–c allow all, the scanner's allows 20, and core–b, a–b and b–c allow only 10.
   Lock core–b. If core–a were cut, the scanner's way would be a–b–c, which has no lock, so the ticket
   would add four ports. The plan says "No ports to change." It does list core–a as a risk, but doesn't
   say that it could have been mended.
2. **Should a device that has lost all of its cables count as stranded?** In the sample, light network
   20 and remove radiology with `D`. The CT scanner is cut off, but the panel says "Nobody is stranded."
   and the plan says `Still stranded (0)`. That's because a node with no cables has no networks. Someone
   who removes a switch to see what its failure would do is told that it does no harm.
3. **Should a plan say which cables are cut?** Cuts are saved, so one that was only a trial can be left
   in. With core-b:2 ↔ radiology:1 cut, the sample's plan for 20 has 7 ports in place of 3. Neither its
   page nor its file says that this cable is cut, and the file is what goes to the real switches.
4. **Should a number ever be split between rows?** A plan never splits one, but a node's "Ports:" lines
   do. With a long list, 1030 showed as `1` at the end of a row and `030` on the next.

## 2027-01-09, second review, at c8074b3
No new bug. The code hasn't changed since the review above, so its three bugs are still open.

### What was tried
All of it was in the built program.
- 600 sessions that each drew a site by keys, with up to 140 edits, moves, removals, cuts, locks, undos
  and redos, against a separate model. The saved file agreed every time. So did the export's port list,
  reach, stranded and unprotected cables, and each number in its drawing was a port of its box.
- 8,000 names that mix emoji, combining marks and wide characters were drawn and exported with no panic.
- Files with a key twice, a misspelled key, a number out of range or two diagrams are refused with a
  reason. One with a byte-order mark and CRLF opens.
- A folder that's missing, or renamed, replaced or removed while in use, a limit on file size, and Ctrl-Z
  straight after an edit, with the terminal then closed. The work was saved, rescued or printed each
  time. A save keeps the file's mode, but another hard link to the file keeps the old diagram.
- Shapes that are hard to route or survey: a switch with 4,095 ports, a full mesh of 100 switches, 3,300
  scattered nodes, and 2,880 devices with two cables each. The slowest edit took about 4 s, where
  README.md gives a second for 3,300 nodes. With 2,941 nodes, 500 edits took 450 MB, for undo.
- Up to 3,000 arrow keys at once, and an arrow held while the program was busy. None removed a node.
- Not tried: a file that the user may not write, since the review ran as root.

### For the owner to decide
These go on from the four above. None breaks a rule in NOTES.md, but each could hurt a user.

5. **Should a spare that saves devices be said to save nothing?** Draw switches core (priority 0), a, b
   and c, with a scanner on b, and network 20 from core. The cables core–a, a–b and b–c are 10G, and the
   spares core–b and core–c are 1G. core–c allows only 10, the scanner's cable only 20, and the rest all.
   If core–a or a–b is cut, core–b keeps the scanner on the network, and only c loses it. Yet the findings
   say `No protection: core:2 ↔ b:3 is idle, and would save no single cut.`, since a cut counts as saved
   only if nobody at all is lost. Someone who trusts that may pull the scanner's only backup. With it
   removed and core–a cut, the scanner is stranded.
6. **Should "It strands nobody" mention networks that weren't added?** In the sample, press `2` and `R`,
   and cut core-b:2 ↔ radiology:1. The CT scanner's ports still allow 20, and it has lost its way to
   pacs, but the notice is "Cut. It strands nobody." Only networks added with `n` are reported. Nothing
   says that the ports list others, so forgetting to add one makes a cut look safe.
7. **Should two boxes ever show the same name?** A name wider than 12 columns loses its middle. The switches
   stmary-main-core-sw01, stmary-east-flr1-sw01 and stmary-west-flr2-sw01 are all drawn as `stmary…-sw01`.
   On the screen, the cursor tells them apart. In an export, a reader has to work it out from the ports.
8. **Should `D` remove a node without asking?** A terminal sends Left as Esc, `[` and `D`. If the Esc
   arrives 0.1 s before the rest, as it might on a poor remote link, they're read as three keys. In the
   sample, with the cursor on wards, that removed wards and its four cables, and saved the file. `u` brings
   it back, but the notice goes at the next key, and undo ends with the program. I made that delay by
   hand, and 0.02 s did no harm.

## Since those reviews
Bugs 1 to 3 are fixed. Question 2 led to the notice after a removal, and question 5 to partial backups.
The owner settled the rest as built, and README.md warns of 3 and 6.
