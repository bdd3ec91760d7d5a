# Reviews

## 2027-01-08, of 06373cc

I drove the built page in Chromium, by mouse, by keyboard and by its touch emulation. I had no real tablet.

### Bugs, worst first

**1. On a touch screen, an entry is lost without a word if the next tap selects something else on the map.**
- Input: on Maple Street, at 1180 by 820 with touch, tap bus 85 and type 60 in Tightest turn. Without pressing Enter, tap bus 96, or the lawn.
- Right answer: 85's tightest turn is 60 ft, its path is refused, and there's no order. That's what the same steps give with a mouse, or with a tap on the Order tab. SPEC.md says that no accepted path turns tighter than its bus can, and this one turns at 46 ft.
- What it did: 85 kept 33 ft, and no notice showed. The page said "Every bus can get out", and the printout gave 85 turn 4, "Free to leave".
- A bus's Number and the plan's Clearance were lost in the same way. So was a new bus's Length, when the next tap placed another bus.

**2. On some tablets, the Path tool is cut off the toolbar.**
- Input: open the page with touch at 1180 by 820, or at 834 by 1194.
- Right answer: all nine tools show, as they do with a mouse at those sizes, and with touch at 1133 or 1280 wide. README.md and Help tell her to use Path.
- What it did: the toolbar ends at Bus. Just 7 px or 11 px of the Path button's 84 are left, and they're blank. At 1194 and 844 wide, 21 px are left. The arrow at a bus's nose is the way round it.

**3. Holding Delete on a path's point removes the bus too, and takes two steps of Undo.**
- Input: on Maple Street, click bus 85 and then the second point of its path. Hold Delete until it repeats, and choose Undo once.
- Right answer: the plan is as it was, since README.md says that a held key is one step of Undo.
- What it did: it removed the point and then bus 85. One Undo brought the bus back without the point.

### For the owner to decide

These follow README.md, but could hurt. Places are in feet, on a driveway of x 0 to 340 by y 0 to 60. The buses are conventional, face east, and are placed by the rear axle.

- **An arriving bus may stop 6 in from its bay, but counts as exactly in it.** Bus 1's bay is at (150, 20), and its way in runs along y = 20.45. Bus 2 then comes in along y = 29, to (210, 29). It passes 0.55 ft from bus 1, while the printout says "Each passes at least 1 ft from those already parked". With a clearance of 0.1 ft and bus 2 at y = 28.1, they overlap by 0.35 ft, and the order is still given. So it is for bays that are 0.2 ft apart nose to tail, where the first bus stops 0.45 ft short. Maple Street's buses all stop within 2 in. Should a parked bus count where it stops too?
- **Nothing is checked past the end of a path.** With an exit at (280, 30), a path ends at (261, 30). A building runs right across the driveway from x = 270 to 275, short of the exit's middle. The bus is "Free to leave", with no warning. A parked bus in the exit does block. Should a building?
- **Save can write a file that Open won't take.** The page keeps and judges a plan with over 200,000 ft of path (I tried 120 buses). Open says only "That file isn't a plan that this page can open". Few schools would get there.

### Tried, and found right

- Leaves first, against a separate model: every single tick and pair on Maple Street, and 100 larger sets.
- Who waits for whom, against a separate sweep in finer steps: 3,640 pairs of buses, with shifted bays and clearances of 0.1 to 3 ft. Gaps just under and at the clearance, and just under and over touching. A hard turn away from a bus that's 0.02 ft behind, also with the longest tail.
- About 1,300 random drags, measurements, searches, ticks and removals, for arrivals and departures, with each run undone step by step. Nothing panicked or hung.
- Files that are empty, cut short, doubled, nested, of a later version or begin with a byte order mark. Markup and emoji in names. Replacing a plan and getting it back, ticks from two tabs, and full storage.
- Entries such as "60 ft" and "59,5", which are turned down with a notice. Printing with an entry half made, and keys pressed under a dialog.
- Printed PDFs of Maple Street in dark mode and of 60 buses. A plan of 1,000 buses opens in about 2 s, and its printout lists them all.
