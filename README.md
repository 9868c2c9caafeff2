# switchmap
Draw network switches and cables in a terminal, then light up one virtual network at a time to see
where it reaches and which spare links would save it. Cut a cable to see who is stranded, and
export the diagram with a port list.

    ╭────────────╮1   *════════════╗1   ╔════════════╗     ━━━ carries the lit network
    │ nurse-desk ├━▲━━╢   core-a   ╟━━▲━╢   core-b   ║     ─── active, without it
    ╰────────────╯   4╚══╤2═╤3═════╝   1╚═════╤2═════╝     ╌╌╌ idled to prevent a loop
                         ┃  ┃                 ø            ╌+╌ idle, and would save it
             ┏━━━━━━━━━━━┛  ┃                 │             ▲  unprotected cable
             ┃              ┃                 ø             ø  this port lacks it
    ╔════════╧1══╗2   ╔═════╧1═════╗3   ╔═════╧1═════╗      *  root switch
    ║    icu     ╟╌╌+╌╢   wards    ╟ø╌╌ø╢ radiology  ║
    ╚════════════╝   2╚════════════╝   2╚════════════╝

## Running it
    stet build
    cp examples/hospital.json tmp/site.json
    tmp/main tmp/site.json

Name a file that doesn't exist to start a new diagram. Each change is saved as you go.

In the sample, press `2` to light the imaging network. Press Right twice to go to core-b, Tab twice
to select its cable to radiology, and `x` to cut it. A spare takes over, and the phones keep working,
but it lacks the imaging network, so the CT scanner is stranded. Press `u` to undo.

| Keys | What they do |
|-|-|
| arrows, `h` `j` `k` `l`, `/` | Move the cursor, or find a node by name |
| `s`, `d` | Place a switch, or a device |
| `c` | Start a cable, and again at its other end, to label its ports |
| Tab | Go through the cables of the node at the cursor |
| `e`, `m`, `D` | Edit, move or remove |
| `n`, `N`, `R` | Add a network whose source is at the cursor. Edit or remove the lit one |
| `1` to `9`, `]`, `[`, `0` | Light one network, or none |
| `x`, `X` | Cut or mend the selected cable, or mend them all |
| `p`, `w` | Read the findings and the port list, or export them with the drawing, as text |
| `u`, `U`, `?`, `q` | Undo, redo, help, quit |

Links are chosen as by one spanning tree (802.1D) for all networks. The switch with the lowest
priority is the root, and each other switch keeps its cheapest way there, going by cable speeds.
To judge protection, the program cuts each active cable in turn and chooses the links again.
NOTES.md has the finer rules.

## What's proved
These hold for every diagram:
- The active links never form a loop, and none of them is cut.
- A lit network reaches exactly the nodes that its source can get to over active cables whose ports
  both allow it. Its stranded nodes are exactly the others that have a port for it.
- A spare is counted as a backup only if it's idle, isn't cut, and allows the network at both ports.
- If the prediction for a cut is that nobody would lose the network, then everyone who has it would
  still have a way to its source over working cables that allow it.

## What's only tested
- That the right links are chosen, that they keep connected switches connected, and that the order
  of drawing makes no difference. Generated diagrams are compared with a plain model, in which
  switches swap messages.
- That every useful backup is found, and that each prediction is what happens when that cable is
  really cut. The same model checks those.
- Which cables are listed as unprotected, and who is marked as stranded when no network is lit.
- Reading a port's list of networks, editing, undo, saving, and turning the results into the screen
  and the export.

A file is checked as it's opened, and one that's damaged is refused and left alone.

With 450 nodes, the slowest edits take about 0.2 s, and with 3,300 about a second. A script tests a
full sheet of 10,000.
