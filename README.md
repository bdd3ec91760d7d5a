# School Bus Loop Fit

A planner for a school's bus loop. It sweeps each bus's body along its way out, shows the rear wheels cutting in and the tail swinging over the sidewalk, works out who blocks whom, and prints the bay markings with a departure order. With an entrance, it does the same for the way in, and prints an arrival order too.

It's a web page with no server, written in Stet. Stet's pages are experimental, and this one has only been tried in Chromium.

    stet run --watch    # serves it at http://127.0.0.1:8080
    stet prove          # proves the claims
    stet test           # runs the tests, which need Chromium
    stet test --scripts # also prints a PDF and checks it, which needs Python
    stet release        # writes the site to site/dist

## Using it

It opens on fourteen buses in a loop built for eight. **New** has two more examples and an empty field.

1. Draw the **Driveway**, lay **Sidewalk**, **Lawn** and **Building** over it, and mark an **Exit**. Click the plan's title to trace from an aerial photo.
2. Place each **Bus**, and enter its length, wheelbase and tightest turn under Details. Tick **Leaves first** there for a bus with a long route.
3. Drag a **Path** from each bus to an exit, or choose **Find a path**. Drag the white line to adjust it.
4. For arrivals, mark an **Entrance** and choose **Arrival**, above the lists. Drag a **Path** from the entrance to each bay, or choose a bus and drag the arrow in the entrance, or choose **Find a way in**.
5. **Run the dismissal** or **Run the arrival** to watch it, and open the **Printout**.

The plan is kept in the browser, and **Save** writes it to a file. Help lists the keys.

## The rules

These are proved, up to the limits under "Where the proofs stop". A path's *white line* is where the middle of the front axle goes. A drive is worked out in *steps* of about 1.5 ft, and its *sweep* is the ground that the body covers, as one *patch* for each step.

### Leaving

The claims start at `Review.of_departures`, in site/src/rules/review.stet.

- **No accepted path turns tighter than its bus can.** In each step the bus goes forward, its rear wheels don't slide, and its outer front wheel turns no tighter than the radius that was entered. The page checks this each time it reviews a path, and the proof is that nothing is accepted without passing.
- **The departure order lists each bus once, after every bus that blocks it,** whatever is ticked. An order is given exactly when every bus has an accepted path and there's no circle.
- **If buses block one another in a circle, they are named and no order is given.** Every bus that's in any circle is named, and every circle that's named is real. A bus has no waits, and so is in no circle, until its path is accepted.
- **No bus is sent while its sweep comes within the clearance of one that's still parked.** The exception is a bus that's parked wholly behind it, without touching, if the sweep gets no nearer to that bus.
- **No bus is sent while another is still parked in its exit.** That means any of the body less than 20 ft from an exit that the path ends within 20 ft of.
- **A bus waits only for those that are in its way or in its exit.** It's called free exactly when its path is accepted and there are none.
- **Ticked buses go first, by bay letter, and the others keep their usual order, as far as the waits allow.** A bus only jumps ahead of another if that one, or a bus between them, waits for it. The usual order is the one with nothing ticked. It's proved to respect the waits, but which bus it picks when several could go is only tested.
- **A tick changes no wait, no warning, and no verdict on a path or a way in.** That the arrival order then stays the same is only tested.
- **An accepted path ends within 20 ft of an exit, and its sweep keeps the clearance from every building.**
- **After each step of an accepted path, its white line is on the driveway or within 20 ft of an exit.** That it stays so between steps is only tested.
- **The path that's judged is the one that's saved.** Its white line starts at the parked bus's front axle, passes within 1.4 ft of each of the path's points and ends at the last, in steps of at most 2.5 ft. The front axle follows that line, and each step's patch is made from the body that was entered.
- **A path is refused only for a reason that's true.** The reasons are that it goes nowhere, can't be steered at the place that's marked, comes within 0.01 ft of a building, ends at no exit, leaves the driveway away from the exits, or passes a building closer than the clearance.

### Arriving

The claims start at `Review.of_arrivals`.

- **Every bus in an arrival order can steer its way in, and stops with each corner within 6 in of its place.** Each step passes the same checks as a departure's. The page checks all this each time it reviews a way in, and the proof is that no order is given without it.
- **No bus passes closer than the clearance to the bay of one that's already in.** The exception is a bus whose own bay is wholly behind that bay. Neither it nor its bay may touch the one ahead, and it's never nearer than where it stops.
- **No bus comes in by an entrance that's less than 20 ft from the bay of one that's already in.**
- **The arrival order lists each bus once, after all that it waits for, and each turn goes to the earliest letter that can come.** It's withheld only for a real circle or a way in that's missing or refused, and every bus that's in any circle is named.
- **A bus waits outside only for one that it would shut out.** That's a bus with an accepted way in, whose sweep it would be too near, whose entrance it would be in, or whose bay its own touches.
- **An accepted way in starts within 20 ft of an entrance, and keeps the clearance from every building.** The bus starts out facing along it, and after each step its white line is on the driveway or within 20 ft of an entrance. As for a departure, the line that's judged is the one that's saved, and it's refused only for a reason that's true.
- **Entrances and ways in change no verdict on a departure path, and no wait to leave.** Dragging, moving or removing one changes no shape, exit, bay or departure path. The same is only tested of placing an entrance and finding a way in, and so is that the departure order stays as it was.

### Editing and rehearsing

- **No two bays share a letter.** That's checked each time a plan is read or its buses change. Moving, dragging or removing something reletters no bay, and the letter that's picked for a new bay is the first that's not in use.
- Find a path and Find a way in only ever give one that's accepted. That's checked on every call.
- During a drag, each path is judged just as it will be once you let go.
- The rehearsal's timetable keeps to the order that it's given, with the buses at least three seconds apart.

### Where the proofs stop

- **The proofs start from the plan as the page holds it.** That what you type, tick or drag gets into the plan is only tested. It's also only tested that the lists, the map and the printout show the proved answers, and that letters and ticks outlast the other edits, Undo, a reload, Save and Open.
- **A parked bus counts as exactly in its bay,** though a way in may stop up to 6 in from it. So another bus may pass up to 6 in nearer than the clearance. It could touch if the clearance, or a gap from nose to tail, is 6 in or less.
- **Nothing is checked past the end of a path,** or before the start of a way in, except for buses that are parked in that exit or entrance. A building there goes unnoticed.
- **That a patch covers the body all through its step is only tested.** A patch has straight edges, and is grown a little to cover the body's arcs, with up to about an inch to spare for an ordinary bus.
- When a bus pulls away from one that's parked close behind, its first patch isn't grown, or any turn would seem to back toward that bus. So in that step its tail may pass about an eighth of an inch nearer than is measured, or about 2 in for the longest tail that can be entered.
- When a bus pulls up close behind another, its last patch isn't grown either, and may be a sixteenth of an inch nearer than where the bus stops.
- Distances are measured between whole outlines, and not just their corners. They're proved to a sixteenth of an inch, for points within 10,000 ft of the site's middle. The site ends at 1,500 ft. That a bus's body stays in range is only tested.
- The 1.4 ft and 2.5 ft are proved for a path of up to 300 points and under a million steps, from a front axle within 2,000 ft of the middle. That it takes the points in order, and doesn't wander between them, is only tested.
- That the page works out which way the bus faces after each step, and so doesn't refuse a good path as too tight, is only tested.
- Which surface is on top at a point, and so what counts as driveway, is only tested. So is the place that's marked where a path leaves it.
- A building with no rounded corners is proved to be as it was drawn. Rounding a corner is only tested.
- A claim says nothing about a call that panics or never ends.

The rest is only tested: the sidewalk and curb warnings, the printed measurements, which reason is given when there are several, fitting a path to a drag, easing a way in, that a path or a way in is found, that Find a way in drives straight in where it should, where the labels go, that moving buses keep apart in the rehearsal, and saving. The tests compare with answers worked out by hand, such as the off-tracking and tractrix formulas. rules/model.tests compares generated plans with a plain model that moves and measures the buses in its own way, and rules/symmetry.tests compares their warnings with those of their mirror images.

## The rules in detail

- Lengths are in feet, and doors are on the right. The tightest turn is the curb-to-curb radius.
- Buses only go forward, at a crawl, and can turn their wheels while standing. A body is a rectangle with a wheel at each side of each axle. Allow for mirrors with the clearance, which is 1 ft unless you change it.
- A parked bus blocks any bus whose body would come closer than the clearance. Exactly that far away is clear.
- Buses may park nose to tail. One that's wholly behind the line of another's rear bumper blocks it only if that one's path brings them closer than they were parked, and closer than the clearance. Buses that touch or overlap block each other, and a gap under 0.01 ft (an eighth of an inch) counts as touching. Buses side by side need the whole clearance.
- A bus that's parked in an exit blocks every other that leaves by it, even if there's room to pass. So two that are parked in one exit and both leave by it are a circle. Where that's the only reason for a wait, the page says that the bus is parked in the exit. Exactly 20 ft away is clear.
- A path is also refused if it hits a building, doesn't end at an exit, or takes its white line off the driveway anywhere that's more than 20 ft from every exit. The white line is the middle of the front axle, and right on a curb counts as on the driveway. The map marks the first such place when the bus is chosen.
- The clearance applies to buildings too: a path is refused if its sweep comes closer than that to one, even while the bus is still in its bay. Exactly that far is clear. So a bus that's parked closer than that has to be moved before any path is accepted.
- A refused path stays on the map to be mended, and there's no order until it is. If several things are wrong with it, the page gives the first of these: too tight, hits a building, ends at no exit, leaves the driveway, too near a building.
- A wheel off the driveway, a curb between the wheels, or any of the body over a sidewalk is a warning. It's printed beside the order. A wheel that's right on a curb is on the driveway. A plan gets the same warnings when it's mirrored, or turned by a right angle.
- A swing is measured from the curb that the bus reaches over, whatever lies beyond the sidewalk, and grass before the sidewalk doesn't count. If the body is over two curbs at once, as at an island's corner, it's measured from the nearer. If it's over none, it's measured from the sidewalk's nearest edge.
- A bay keeps its letter for as long as it exists, and a new one takes the first that's not in use. A plan that was saved before bays kept their letters opens with them in the order that the buses were placed, as it showed them then. A file that gives two bays one letter is turned down, with the reason.
- A shape has a hole wherever it overlaps itself.
- The order is for buses that leave one at a time. The rehearsal lets them overlap, at 5 mph and at least three seconds apart, so its total time is only a rough guide.
- Find a path goes round parked buses, and to an exit that none is parked in, where it can. It can miss a way out that exists. It then leaves the path as it was.

### Entries

- An entry ends at Enter, or when you leave its field by key, mouse or finger, or leave the page. It goes to the bus, shape or plan that it was typed for, as one step of Undo.
- A click or a tap that ends an entry takes effect too, after the entry.
- An entry that isn't taken gets a notice that says so. That includes a blank, a number with anything after it, and an entry that's canceled by Escape or by a change in another tab.

### Leaves first

- Ticked buses go to the front of the departure order, by bay letter, with AA after Z. The others follow in the order that they'd have with nothing ticked.
- A tick never sends a bus before one that blocks it. All that it waits for, directly or through others, move up to go before it, and no more. Among those too the ticked ones go as soon as they can, by letter, and the rest keep their usual order. So a ticked bus goes ahead of an earlier letter only if that one, or one that's earlier still, has to wait for it.
- The departure list and the printed departure order say "Long route" beside each ticked bus, and not beside one that only moved up to let it out. The list says so even while there's no order.
- A tick changes no bay, path, warning or wait, and nothing about arrivals, whose lists don't show it. It doesn't make an order where there's none.
- A tick stays with its bus through any edit, and is saved with the plan. Ticking or unticking is one step of Undo. A new bus isn't ticked, nor is any in an example or an older plan.

### Arrivals

- Entrances are placed, moved and removed like exits, and may overlap them. There, the pointer takes the one that's selected, or else the entrance while the page shows the arrival. A plan without one has no arrivals, on the page or the printout, though it keeps any ways in. Nothing about an entrance or a way in changes a departure.
- A way in is the white line of a bus that starts out facing along it, and only goes forward. It's refused for the first of these that applies: it turns too tight, it hits a building, it starts more than 20 ft from every entrance, it's off the driveway more than 20 ft from every entrance, it passes a building closer than the clearance, or a corner of the bus stops more than 6 in from that corner of its bay. A refused way in stays on the map.
- With the Path tool, a way in goes to the bus that it's let go on, and to none if it's let go elsewhere. From the arrow in an entrance it goes to the chosen bus, and stays on the map if it stops short. Let go anywhere on the bay, or within 3 ft of it, and the line ends at the front axle. That end then moves with the bay, and the other points stay.
- The end of a dragged line is eased so that the bus stops square, where there's room. Easing changes it as little as it can, at most six tightest turns back from the bay, and looks for an ending that adds no wait or warning. It can miss one that exists. Dragging the white line eases it again if the bus would no longer stop in its bay. Moving the bay, nudging a point or removing one doesn't.
- A way in has the same warnings as a path, but not for a wheel that hasn't reached the driveway yet. A curb between the wheels counts once every wheel that will reach the driveway has done so.
- A bus that's in counts as parked exactly in its bay. It waits outside for another if, parked, it would be closer than the clearance to the sweep of that one's accepted way in, or less than 20 ft from an entrance that this way in starts within 20 ft of. Where the entrance is the only reason, the page says so.
- A bus whose bay is wholly behind another's rear bumper may pull up closer than the clearance, if it's never nearer than where it stops. Bays that touch block each other, even if a bus stops short, and a bus that would touch a parked one is shut out by it.
- The arrival order lists each bus once, after all that it waits for, and each turn goes to the earliest bay letter that can come. There's none while a bus lacks an accepted way in, or if buses wait in a circle. Every bus that's in a circle is named.
- Find a way in goes round parked buses, and uses an entrance that none would be parked in, where it can. If there's no other way, it lets a wheel run up to 2.5 ft over a curb near the bay, with a warning.
- If the way that it finds has a warning, or it finds none, it drives straight in along the bay's own line instead, where that has no warning and makes no more buses wait. Elsewhere it can miss the best way. If it finds none at all, it leaves the old one.
- The page says when the buses can't all get in, whether it's showing the arrival or the departure. The printout has the arrival order, or why there's none.

## Limits

- Drawing needs a pointer. A keyboard can choose a bus from the list, measure, tick, move, turn or remove it, find it a path or a way in, zoom, rehearse and print. It can't draw a shape or a path, place a bus, an entrance or an exit, pan, or select anything but a bus.
- The page fits a window that's 375 pixels wide or more, and shows all nine tools there. Touch has only been tried in Chromium's emulation.
- An entry that's turned down as you close or reload the page gets no notice, since the page has gone.
- The aerial photo isn't saved, and can't be moved. It's put in the middle of the view, so to line it up, after a reload too, pan the map and choose the file again. It stays over the map after New.
- Undo goes back 200 steps. A held key that moves or turns something is one step, but holding Delete can take two: it removes a point or a corner, and then its bus or shape. Undo starts over after a reload, or a change in another tab. Escape or another tool drops a half-drawn shape, and Undo doesn't bring that back.
- Undo brings back a plan that was replaced, but not the view of it. If it's off the screen, choose **Show the whole site**.
- A file can have up to 1,000 buses and 200,000 ft of path, counting the ways in. There's no limit on its shapes. The page keeps a larger plan and Save writes it, but Open says only that the file isn't a plan that it can open.
- A swing that peaks between two steps can read low. Where a nose cuts across a sidewalk's square corner, that has been up to 0.6 ft.
- The printed drawing doesn't get a page of its own, so it can't be read for a site that's long from north to south. Along 800 ft of driveway, the bay letters are about 2.5 pt. The tables are still right.

## The code

Under site/src, rules/ has no state or views, state/ has what the page remembers, and map/, panel/ and sheet/ draw it. In rules/, distance.stet and waiting.stet define the words that the claims use, blocks.stet says why one bus waits for another to leave, shutting_out.stet says why one waits outside, and proofs/ has the lemmas about geometry and about reversing an order.

It uses Stet's look, icons, uploads, data_table, gestures, undo, dialog, toasts, tabs, menus, tooltips and shortcuts. It leaves out zoomable, which is for a picture that has edges; sortable, since the order is worked out and not chosen; and panes, since the side panel has one useful width and goes under the map on a phone.
