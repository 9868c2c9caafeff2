# switchmap
switchmap is a terminal program for an administrator whose cables carry several virtual networks.
You draw the switches, devices and cables, and say which networks each port allows. It shows where
each network reaches, who would be stranded if a cable were cut, and which ports to change so that a
spare cable would save them. It works only on your drawing, and never talks to a real switch.

    ╭────────────╮1   *════════════╗1   ╔════════════╗     ━━━ carries the lit network
    │ nurse-desk ├━▲━━╢   core-a   ╟━━▲━╢   core-b   ║     ─── active, without it
    ╰────────────╯   4╚══╤2═╤3═════╝   1╚═════╤2═════╝     ╌╌╌ idled to prevent a loop
                         ┃  ┃                 ø            ╌+╌ idle, and would save it
             ┏━━━━━━━━━━━┛  ┃                 │             ▲  unprotected cable
             ┃              ┃                 ø             ø  this port lacks it
    ╔════════╧1══╗2   ╔═════╧1═════╗3   ╔═════╧1═════╗      *  root switch
    ║    icu     ╟╌╌+╌╢   wards    ╟ø╌╌ø╢ radiology  ║
    ╚════════════╝   2╚════════════╝   2╚════════════╝

## A first run
Build the program, and open a copy of the sample hospital in a terminal of at least 80 by 24.

    stet build
    cp examples/hospital.json tmp/site.json
    cd tmp
    ./main site.json

1. **Light a network.** Press `2`. The title bar says `Network 20 Imaging, from pacs`, and the cables
   that carry it turn thick.
2. **Cut a cable.** Press Right twice to go to core-b, Tab twice to select its cable to radiology, and
   `x` to cut it. A spare takes over, so the phones keep working, but it lacks the imaging network:

       Cut. Stranded from 20 Imaging: radiology, ct-scanner.

3. **Plan the repair.** Press `f`. The plan begins like this:

       7 ports to change.

       core-a:2 (riser A) goes from 10,30 to 10,20,30
         20 Imaging is for ct-scanner, if core-a:3 ↔ wards:1 is cut.

   Press `w` and Enter to write it to site-repairs.txt. Then press `y` to apply it to the drawing, and
   the side panel says `Nobody is stranded.`
4. **Export.** Press `w` and Enter to write the drawing, the findings and the port list to site.txt.
   Press `q` to quit.

To draw your own site, name a file that doesn't exist yet. Each change is saved as you go, even while
the program is busy. If the file can't take your work, it goes to unsaved-1.json when you leave, or to
the next free number.

## Keys
| Keys | What they do |
|-|-|
| arrows, `h` `j` `k` `l`, `/` | Move the cursor, or find a node by name |
| `s`, `d` | Place a switch, or a device |
| `c` | Start a cable, and again at its other end, to label its ports |
| Tab | Go through the cables of the node at the cursor |
| `e`, `m`, `D` | Edit, move or remove |
| `n`, `N`, `R` | Add a network whose source is at the cursor. Edit or remove the lit one |
| `1` to `9`, `]`, `[`, `0` | Light one network, or none |
| `x`, `X` | Cut or mend the selected cable, or mend them all |
| `f` | Plan which ports to change. In the plan, `y` applies it, `w` writes it to a file, and Esc leaves |
| `L` | Lock the selected cable, so that a plan leaves it alone, or unlock it |
| `p`, `w` | Read the findings and the port list, or export them with the drawing, as text |
| `u`, `U`, `?`, `q` | Undo, redo, help, quit |

## Reading the results
The program chooses links as one spanning tree (802.1D or RSTP) would for all networks. The switch with
the lowest priority is the root, and each other switch keeps its cheapest way there, going by cable
speeds. The cables that are left idle are the spares. To judge protection, the program cuts each active
cable in turn and chooses the links again.

**Switches that run a tree for each network (PVST+, MSTP) may idle other links** than those shown.

Each network has one *source*, such as its gateway, which you choose. A switch or a device is *stranded*
if it has a port for a network that doesn't reach it. A cable is *unprotected* if its cut would strand
someone, though a device's only cable is listed only if that device is the source. If a cut would
strand nobody, its *backups* are the spares that would keep the network going.

The side panel counts the stranded, the unprotected cables and the backups, and lists as many as fit.
A `…` marks a list that's cut short, and `p` has them all.

**Only the networks that you've added with `n` are reported,** whatever the ports allow. A cut or a
removal that hurts only some other network looks harmless, and no plan covers that network.

A spare is a *partial backup* if it protects no cable, but would keep someone on the network after a
cut that loses others. The findings name whom it would keep, and selecting it says so. It isn't counted
as protection, but don't pull it out.

After you remove something, the notice names who has been cut off from each network. Go by that and not
by the side panel, since a device with no cables left doesn't count as stranded.

A device uses one cable at a time, on its lowest working port, since a drawing can't tell a standby
cable from a second one in use. So a gateway with a cable for each network serves only the first, and
the others show as stranded. Draw it as one device for each cable, such as gw-10 and gw-20, and make
each the source of its own network. A device passes nothing on, so that gives the right answers.

## Repair plans
A plan is for the lit network, or for every network if none is lit. It lists the ports that need a
network so that the devices have it now, and keep it after any one more cut. Each port is given with
what it allows before and after, and why. The page then says who would still be stranded, and which
cables would still be a risk. Applying a plan is one edit, which `u` undoes.

**A plan changes only the drawing.** Take its list to the real switches yourself.

**A plan takes any cut that you've left in as real,** and its page doesn't list the cuts. They're saved
with the diagram, so press `X` to mend those that were only trials before you plan. Without the cut in
the first run, its plan would have three ports and not seven.

A plan only adds networks, and only on cables between two switches that aren't cut or locked. It serves
devices, and not switches for their own sake. If a switch needs a network itself, as for its
management, draw it with a device on it.

### Locked cables
If a cable carries few networks on purpose, or belongs to a vendor, select it and press `L`. It then
says "locked" whenever it's selected. You can still edit, cut, mend or remove it, and `L` unlocks it.

A plan adds nothing to a locked cable, and uses it only for the networks that both its ports allow.
For any other it blocks the way, so a device may stay stranded or at risk, and the plan says so. The
page and its file end with all the locked cables.

A plan never strands a switch to protect a device, so it leaves out a spare way that would. That happens
if the switch has no port for the network yet, and a lock keeps the network from it today.

Older files open with nothing locked. Once one is saved, versions from before locks refuse it.

## Speed
The screen freezes during a long wait, and Ctrl-C waits its turn. You can close the terminal instead
without losing an edit.

With 450 nodes, the slowest edits take about 0.2 s, with 3,300 about a second, and on a full sheet of
10,000 about 2 s. Long or doubled cables can make that four times as long. The findings and the export
cover every network, so they take longer: about 2 s for a ring of 200 switches with 200 networks, and
8 s for 300 of each.

A repair plan for 60 closets of 24 devices opens in well under a second, and a script holds that to
2 s. On a full sheet it takes about a second, or 8 s if all 400 switches are in one ring. For a ring of
200 switches with 200 networks it takes 2 to 8 s.

It hardly matters how the networks are numbered. If each port of that ring lists 10, 20, … 2000, the
findings, the export and a plan each take about 2 s, and a plan that changes all 400 ports takes 8 s.
A script holds such lists to three times what a range takes.

## What's proved
These hold for every diagram. They're about the answers that the program works out. Putting those on
the screen or in a file is only tested, and nothing proves that it never crashes or how long it takes.

**The links**
- The active links never form a loop, and none of them is cut.
- They join all the switches that working cables between switches could join, and each device that
  has a working cable has an active one.
- They follow the spanning tree's rules: the best switch is the root, each other switch keeps its best
  way there, and a device uses its lowest working port. Each speed's cost is only tested.
- The same priorities always choose the same links. Two diagrams with the same names, priorities,
  ports, speeds and cuts have the same active cables, however they were drawn.
- No edit or file can give two nodes the same name or spot, or put two cables in one port.

**A lit network**
- It reaches exactly the nodes that its source can get to over active cables whose ports both allow
  it. Its stranded nodes are exactly the others that have a port for it. So a node whose cables have
  all been removed is never counted as stranded.
- The prediction for a cut names exactly those who lose the network when that cable is really cut.
- A cable is unprotected exactly when its cut would strand someone, apart from the only cable of a
  device that isn't the source. One that's listed as protected keeps everyone on the network.
- A protected cable's backups are exactly the idle cables that someone would then depend on. A spare
  that's cut, or lacks the network at either port, is never among them.
- A cable is "carrying it" just when it's active, allows the network and is within its reach. It
  "would save it" just when it's the backup of some cut. It "would reach more" only if it allows the
  network, and leads from a switch that has it, or from the source, to a node that doesn't.
- The partial backups are exactly the spares that protect no cable, but over which someone would still
  have the network after some one cut. Each comes with exactly those whom it would keep.

**A repair plan**
- It's enough. If opening unlocked cables between switches could give a device the network today, the
  plan does so. If that could also keep it there after one more cut, the plan does that too. The
  exception is a spare way that would strand a switch, as "Locked cables" describes above.
- It's no more. A cable gains a network only if a device needs it there, today or after one cut, or if
  a switch that the plan changes would be stranded without it.
- It only adds its own networks, and only on cables between two switches that aren't cut. The same
  links are chosen afterward. It takes a network from nobody, and strands nobody new.
- Its list has just the ports that change, with what each allows before and after.

**Locks**
- A plan never changes a locked cable, and its list of locked cables has just those that are.
- Locking or unlocking a cable changes nothing else in the diagram. The active links stay the same,
  and for each network so do whom it reaches, who's stranded and which cables are unprotected.

**What the screen is drawn from**
- The links, the lit network's results, the stranded when none is lit, and each network's count of
  stranded always belong to the diagram as it now is, and to the network that's lit. So they never lag
  behind an edit. While they're being worked out there are none to draw, and afterward there are.
- For any one network, those found to be newly stranded by a cut are exactly the nodes that weren't
  stranded before and now are. That the cut's notice reports them, for every network, is only tested.
- For any one network, those found to be cut off by a removal are exactly the remaining nodes that it
  reached before and doesn't now. That they're matched with the right nodes from before, and that the
  notice reports them for every network, is only tested.
- Each `X`, `▲`, `+` and `?` is given a cell of its own on its cable. One is left out only if all of
  those cells have another.

**Files**
- A save replaces a file only after checking that its contents are as expected. That it expects what
  it last read or wrote, and so spares another program's changes, is only tested.
- An export replaces a file only if it's told that it may, and after checking that the file isn't the
  diagram's own. That only your `y` tells it so is only tested. Nothing else replaces or removes a file.

## What's only tested
These are tried on examples and generated inputs, and aren't proved.
- Turning the results into text and lines: the drawing, the side panel, the notices, the findings
  and the port list. On generated diagrams of up to 12 switches, the words are compared with a plain
  model, in which switches swap messages and each cable is really cut. The marks are counted on
  those, and on crowded drawings of up to 1,500 nodes.
- That the side panel shows every count from 80 by 24 up, and marks each list that's cut short. This
  is tried on generated sites, in windows of many sizes, under notices and "Not saved".
- Which spares are named as taking over without the network, and that no list names a thing twice.
  The same model checks those, and another test really relabels each spare to see whom that saves.
- A plan's lists of who would still be stranded and which cables would still be a risk, even for one
  network. They're compared with the model.
- The rest of a plan: its words and their order, that each port is listed once and with the right
  reasons, which reason is chosen if there are several, and that `f`, `y` and `w` act on the plan
  that's shown.
- That `L` acts on the selected cable, that a lock is shown and saved and lasts through the cable's
  form, and that the drawing, the side panel and the diagram's export look the same with locks.
- The cables' routes, reading and writing a port's list of networks, the forms, and undo.
- That a field marks the text that it hides, and takes keys as the library's own input does.
- That your work is saved, or that you're told where it went. This is simulated with a failing disk,
  a power cut afterward, panics in the interface, three copies saving at once, and another program
  replacing or removing the file. A script stops the built program in each kind of long wait.

## Checked as it runs
A file is checked as it's opened, and one that's damaged is refused and left alone. Each plan checks
that the switches that it changes have a way from the source today, unless a lock blocks it. That's
expected always to hold, but isn't proved. If it didn't, you'd get an error and no plan.
