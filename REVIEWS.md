# Reviews

## 2027-01-08, of 06373cc

I drove the built page in Chromium, by mouse, by keyboard and by its touch emulation. I had no real tablet.

### Bugs, worst first

**1. On a touch screen, an entry is lost without a word if the next tap selects something else on the map.**
- Input: on Maple Street, at 1180 by 820 with touch, tap bus 85 and type 60 in Tightest turn. Without pressing Enter, tap bus 96, or the lawn.
- Right answer: 85's tightest turn is 60 ft, its path is refused, and there's no order. That's what the same steps give with a mouse, or with a tap on the Order tab. SPEC.md says that no accepted path turns tighter than its bus can, and this one turns at 46 ft.
- What it did: 85 kept 33 ft, and no notice showed. The page said "Every bus can get out", and the printout gave 85 turn 4, "Free to leave".
- A bus's Number and the plan's Clearance were lost in the same way. So was a new bus's Length, when the next tap placed another bus.

**2. On some tablets, the Path tool is cut off the toolbar.**
- Input: open the page with touch at 1180 by 820, or at 834 by 1194.
- Right answer: all nine tools show, as they do with a mouse at those sizes, and with touch at 1133 or 1280 wide. README.md and Help tell her to use Path.
- What it did: the toolbar ends at Bus. Just 7 px or 11 px of the Path button's 84 are left, and they're blank. At 1194 and 844 wide, 21 px are left. The arrow at a bus's nose is the way round it.

**3. Holding Delete on a path's point removes the bus too, and takes two steps of Undo.**
- Input: on Maple Street, click bus 85 and then the second point of its path. Hold Delete until it repeats, and choose Undo once.
- Right answer: the plan is as it was, since README.md says that a held key is one step of Undo.
- What it did: it removed the point and then bus 85. One Undo brought the bus back without the point.

### For the owner to decide

These follow README.md, but could hurt. Places are in feet, on a driveway of x 0 to 340 by y 0 to 60. The buses are conventional, face east, and are placed by the rear axle.

- **An arriving bus may stop 6 in from its bay, but counts as exactly in it.** Bus 1's bay is at (150, 20), and its way in runs along y = 20.45. Bus 2 then comes in along y = 29, to (210, 29). It passes 0.55 ft from bus 1, while the printout says "Each passes at least 1 ft from those already parked". With a clearance of 0.1 ft and bus 2 at y = 28.1, they overlap by 0.35 ft, and the order is still given. So it is for bays that are 0.2 ft apart nose to tail, where the first bus stops 0.45 ft short. Maple Street's buses all stop within 2 in. Should a parked bus count where it stops too?
- **Nothing is checked past the end of a path.** With an exit at (280, 30), a path ends at (261, 30). A building runs right across the driveway from x = 270 to 275, short of the exit's middle. The bus is "Free to leave", with no warning. A parked bus in the exit does block. Should a building?
- **Save can write a file that Open won't take.** The page keeps and judges a plan with over 200,000 ft of path (I tried 120 buses). Open says only "That file isn't a plan that this page can open". Few schools would get there.

### Tried, and found right

- Leaves first, against a separate model: every single tick and pair on Maple Street, and 100 larger sets.
- Who waits for whom, against a separate sweep in finer steps: 3,640 pairs of buses, with shifted bays and clearances of 0.1 to 3 ft. Gaps just under and at the clearance, and just under and over touching. A hard turn away from a bus that's 0.02 ft behind, also with the longest tail.
- About 1,300 random drags, measurements, searches, ticks and removals, for arrivals and departures, with each run undone step by step. Nothing panicked or hung.
- Files that are empty, cut short, doubled, nested, of a later version or begin with a byte order mark. Markup and emoji in names. Replacing a plan and getting it back, ticks from two tabs, and full storage.
- Entries such as "60 ft" and "59,5", which are turned down with a notice. Printing with an entry half made, and keys pressed under a dialog.
- Printed PDFs of Maple Street in dark mode and of 60 buses. A plan of 1,000 buses opens in about 2 s, and its printout lists them all.

## 2027-01-08, a second look, of 073303a

The code is the same, so the bugs above still stand. I drove the built page in Chromium, and looked where that review didn't: the warnings, the printed figures, the photo and the keyboard. Places are in feet, with x east and y south. The buses are conventional, and are placed by the rear axle.

### Bugs, worst first

**1. A tail that's parked over an island is said to swing up to nearly twice as far as it does.**
- Input: the driveway is x 0 to 340 by y -60 to 120, with a sidewalk island at x 60 to 300 by y 60 to 72. A bus at (150, 53.5) faces north, so its rear bumper is at y = 66.5. Its path runs straight north to an exit at (150, -30).
- Right answer: "Tail swings 6.5 ft over the sidewalk". README.md measures a swing from where the sidewalk begins, and this tail only moves off it.
- What it did: the list and the printout said 11.5 ft, which is almost the whole island.
- With the bus at y = 52 it gave 5 ft, which is right. At y = 54 it gave 11 ft for 7, and it gave 7 once the sidewalk had no driveway behind it. On an island 8 ft wide, it gave 8 ft for 4.5.

**2. A click on Leaves first or Find a path is lost if it ends an entry that gets the path refused.**
- Input: on Maple Street, with a mouse, click bus 85 and type 50 in Tightest turn. Without pressing Enter, click Leaves first.
- Right answer: the turn is 50 ft and the bus is ticked. Both take effect if the entry is 34.
- What it did: it took the 50, and the tick box jumped away from under the pointer. The bus wasn't ticked, and no notice showed.
- Find a path did nothing in the same way, and left "Path turns too tightly", though a second click finds a path. Drive it was lost too. The first two were the same at 1366, 1400 and 1920 wide.

**3. A bus that's flush with a curb is warned or not, depending on which side of the driveway it's on.**
- Input: the driveway is x 0 to 340 by y 0 to 60. A bus at (100, 56) faces east, and its path runs straight to an exit at (280, 56). Then try its mirror image, with the bus at (100, 4) and the exit at (280, 4). A bus that's placed at the south curb and nudged toward it twice is at just y = 56.
- Right answer: the same for both, and no warning, since no wheel goes past a curb. trips.tests has "a bus that runs right along a curb gets no warning".
- What it did: at y = 56 it said "A rear wheel leaves the driveway" and "A front wheel leaves the driveway". At y = 4 it gave no warning. Facing west at y = 4, it warned of the rear wheel alone.

### For the owner to decide

- **The printed drawing can't be read for a site that's long from north to south.** With fourteen buses along one curb of a driveway that's 40 by 800 ft, the bay letters come out at about 2.5 pt, on a drawing that's a thin strip. The tables are still right. Should the drawing get a page of its own?
- **The aerial photo can't be moved.** README.md says to line it up again after a reload, but the only way that I found is to pan the map and choose the file again, by trial and error. It also stays over the map after New.
- **Undo brings back a replaced plan, but not the view of it.** If she drew it away from the example's ground (I tried 900 ft east and south), it's off the screen until she chooses Show the whole site, and looks lost.

### Tried, and found right

- Sidewalk and wheel warnings on 779 accepted paths, against a separate model in finer steps, with verges, notches, islands and shapes that meet or overlap. Apart from bug 1, the one fault that I saw was a nose swing that read up to 0.6 ft low where it cut a sidewalk's square corner.
- The printed corners of 200 bays at random places and angles, each within half an inch.
- 56 unsteady drags of paths and ways in on Maple Street, with none refused. Find a path and Find a way in for each of its buses, in lanes of 10 to 14 ft at three angles, and on the largest site with no way through, where they gave up within 2 s.
- The rehearsals of Maple Street as they're drawn, with and without ticks. No two buses came within 2 ft.
- Choosing, measuring, finding a path, driving and moving a bus by keyboard alone. Who blocks whom, scrolled through 120 buses.
- The photo's scale through zooms, pans and resizes. Storage that's refused, opening one file twice, and printing with a question or a notice on the screen.
