# School Bus Loop Fit

This page helps a transportation supervisor to fit more buses into a school's driveway. You draw the curbs, place the buses and give each a path to an exit. The page sweeps each bus's body along its path, shows the rear wheels cutting in and the tail swinging over the sidewalk, and works out who blocks whom. It then prints the bay markings with a departure order. If you mark an entrance, it does the same for the way in, and prints an arrival order too.

It's written in Stet and has no server. Stet's pages are experimental, and this one has only been tried in Chromium.

## Print a departure order

Run this in the project's folder, and open http://127.0.0.1:8080.

    stet run --watch

On a first visit the page shows Maple Street Elementary, where fourteen buses stand in a loop built for eight. To get back to it later, choose **New**, and then **Fourteen buses, a loop for eight**. Suppose that bus 85 has a long route, and turns wider than the plan says.

1. Click **Bus 85** in the list, and then **Details**.
2. Type 50 in **Tightest turn**, and press Enter. The page says "Path turns too tightly" and "No order yet".
3. Choose **Find a path**. The page says "Every bus can get out".
4. Tick **Leaves first**.
5. Choose **Printout**, and then **Print**.

The printout has a drawing of the bays, the measurements for painting them, and a departure order that begins like this:

| Turn | Bus | Bay | When | Watch for |
|-|-|-|-|-|
| 1 | 85 (Long route) | I | Free to leave | |
| 2 | 21 | A | Free to leave | |
| 3 | 34 | B | Free to leave | Tail swings 0.6 ft over the sidewalk |
| 4 | 47 | C | Free to leave | Tail swings 1.3 ft over the sidewalk |
| 5 | 52 | D | Waits for 85 and 47 | |

To plan your own school, choose **New**, which has two more examples and an empty field.

1. Draw the **Driveway**, lay **Sidewalk**, **Lawn** and **Building** over it, and mark an **Exit**. Click the plan's title to trace from an aerial photo.
2. Place each **Bus**, and enter its length, wheelbase and tightest turn under **Details**.
3. Drag a **Path** from each bus to an exit, or choose **Find a path**. Drag the white line to adjust it.
4. For arrivals, mark an **Entrance** and choose **Arrival**, above the lists. Drag a **Path** from the entrance to each bay, or choose a bus and drag the arrow in the entrance, or choose **Find a way in**.
5. Choose **Run the dismissal** or **Run the arrival** to rehearse it, and open the **Printout**.

The plan is kept in the browser, and **Save** writes it to a file. **Help** lists the keys.

## What is proved, and what is only tested

The three rules of SPEC.md are proved, for departures and for arrivals.

1. **No accepted path turns tighter than its bus can.** In each step the bus goes forward, its rear wheels don't slide, and its outer front wheel turns no tighter than the radius that was entered. The page checks this each time it reviews a path, and the proof is that nothing is accepted without passing.
2. **The order lists each bus once, after every bus that blocks it,** whatever is ticked. An order is given exactly when every bus has an accepted path and there's no circle.
3. **If buses block one another in a circle, they are named and no order is given.** Every bus that's in any circle is named, and every circle that's named is real.

Most of the rules for which paths are accepted and who waits for whom are proved too. Each is marked "Proved" under [The rules](#the-rules), and holds up to the limits under [Where the proofs stop](#where-the-proofs-stop).

Everything else is only tested. That includes the sidewalk and curb warnings, the printed measurements, fitting a path to a drag, whether a path or a way in is found, where the labels go, and saving. The proofs start from the plan as the page holds it, so it's also only tested that what you type, tick or drag gets into the plan, and that the lists, the map and the printout show the proved answers.

The tests compare with answers worked out by hand, such as the off-tracking and tractrix formulas. They also compare generated plans with a plain model that moves and measures the buses in its own way, and with their own mirror images.

## The rules

Lengths are in feet, and doors are on the right. A bus's body is a rectangle with a wheel at each side of each axle, and its tightest turn is the curb-to-curb radius. It drives at a crawl, and can turn its wheels while standing. The *clearance* is the room that it has to leave, which is 1 ft unless you change it, so allow for mirrors there.

A bus leaves by its *path*, and arrives by its *way in*. The *white line* of either is where the middle of the front axle goes. A drive is worked out in *steps* of about 1.5 ft, and its *sweep* is the ground that the body covers, as one *patch* for each step. A *gate* is an exit for a path, or an entrance for a way in.

### Accepting a path or a way in

Proved:

- One that's accepted has none of the faults below, and one that's refused really has the fault that's named.
  1. It goes nowhere.
  2. It turns too tightly, at the place that's marked.
  3. It hits a building, which means that its sweep comes within 0.01 ft of one.
  4. A path ends more than 20 ft from every exit, or a way in starts more than 20 ft from every entrance.
  5. Its white line is off the driveway, more than 20 ft from every gate. For one that's accepted, this is proved at the end of each step.
  6. Its sweep passes a building closer than the clearance. That counts while the bus is still in its bay, so a bus that's parked closer has to be moved.
  7. A way in stops with a corner of the bus more than 6 in from that corner of its bay. Like the steering, this is checked at each review.
- The line that's judged is the one that's saved. It passes within 1.4 ft of each of its points and ends at the last, in steps of at most 2.5 ft. A path starts at the parked bus's front axle, and a bus that arrives starts out facing along its way in. The front axle follows the line, and each step's patch is made from the body that was entered.
- During a drag, each is judged just as it will be once you let go.

Only tested:

- If there are several faults, the page gives the first in that list. A refused path or way in stays on the map to be mended.
- A white line that's accepted stays on the driveway between steps too, and right on a curb counts as on it. Where one leaves the driveway, the map marks the first such place when the bus is chosen.
- Exactly the clearance from a building is clear.
- The surface that's on top at a point decides what counts as driveway. A shape has a hole wherever it overlaps itself.

### Waiting to leave

Proved:

- No bus is sent while its sweep comes within the clearance of one that's still parked.
- The one exception lets buses park nose to tail. A bus that's wholly behind the line of another's rear bumper, without touching it, only blocks a sweep that also comes nearer than they were parked. A gap under 0.01 ft, or an eighth of an inch, counts as touching.
- No bus is sent while another is still parked in its exit, even if there's room to pass. That means any of the body less than 20 ft from an exit that the path ends within 20 ft of.
- A bus waits for no others. It's called free exactly when its path is accepted and it waits for nobody. Until its path is accepted it has no waits, and so is in no circle.

Only tested:

- Exactly the clearance from a bus, or exactly 20 ft from a gate, is clear. That holds for arrivals too.
- Buses that touch or overlap block each other, and buses side by side need the whole clearance. Two that are parked in one exit and both leave by it are a circle.
- Where a gate is the only reason for a wait, to leave or to come in, the page says so.
- When several buses could go, the page picks one. The result, with nothing ticked, is called the *usual order* below.

### Leaves first

Proved:

- Ticked buses go first, by bay letter, with AA after Z, and the others keep their usual order, as far as the waits allow. A bus only jumps ahead of another if that one, or a bus between them, waits for it.
- A tick changes no wait, no warning, and no verdict on a path or a way in. It doesn't make an order where there's none.

Only tested:

- All that a ticked bus waits for, directly or through others, move up to go before it, and no more. Among those too the ticked ones go as soon as they can, by letter, and the rest keep their usual order. So a ticked bus goes ahead of an earlier letter only if that one, or one that's earlier still, has to wait for it.
- The departure list and the printed departure order say "Long route" beside each ticked bus, and not beside one that only moved up to let it out. The list says so even while there's no order.
- A tick changes no bay or path, and not the arrival order. The arrival lists don't show it.
- A tick stays with its bus through any edit, Undo, a reload, Save and Open. Ticking or unticking is one step of Undo. A new bus isn't ticked, nor is any in an example or an older plan.

### Waiting to come in

Proved:

- No bus passes closer than the clearance to the bay of one that's already in.
- The one exception is a bus whose own bay is wholly behind that one's rear bumper. It may pull up closer if it's never nearer than where it stops, and neither it nor its bay touches the bus ahead.
- No bus comes in by an entrance that's less than 20 ft from the bay of one that's already in. That means any entrance that its way in starts within 20 ft of.
- A bus waits outside only for one with an accepted way in that it would shut out in those ways, or whose bay its own touches. Bays that touch block each other even if a bus stops short.
- Each turn goes to the earliest bay letter that can come.
- Entrances and ways in change no verdict on a departure path, and no wait to leave. Dragging, moving or removing one changes no shape, exit, bay or departure path.

Only tested:

- Placing an entrance and finding a way in change none of those either, and the departure order stays as it was.
- A plan without an entrance has no arrivals, on the page or the printout, though it keeps any ways in.
- The page says when the buses can't all get in, whether it's showing the arrival or the departure. The printout has the arrival order, or why there's none.

### Warnings

These are only tested.

- A wheel off the driveway, a curb between the wheels, or any of the body over a sidewalk is a warning, which is printed beside the order. A wheel that's right on a curb is on the driveway.
- A swing is measured from the curb that the bus reaches over, whatever lies beyond the sidewalk, and grass before the sidewalk doesn't count. If the body is over two curbs at once, as at an island's corner, it's measured from the nearer. If it's over none, it's measured from the sidewalk's nearest edge.
- A way in gets no warning for a wheel that hasn't reached the driveway yet. A curb between the wheels counts once every wheel that will reach the driveway has done so.
- A plan gets the same warnings when it's mirrored, or turned by a right angle.

### Finding a path or a way in

It's proved that Find a path and Find a way in only give one that's accepted, because that's checked on every call. The rest is only tested.

- Each goes round the parked buses, and uses a gate that none is parked in, where it can. It can miss a way that exists, or the best one. If it finds none, it leaves the old one as it was.
- If there's no other way in, a wheel may run up to 2.5 ft over a curb near the bay, with a warning.
- If the way in that's found has a warning, or none is found, the bus drives straight in along the bay's own line instead, where that has no warning and makes no more buses wait.

### Drawing a way in

These are only tested.

- Entrances are placed, moved and removed like exits, and may overlap them. There, the pointer takes the one that's selected, or else the entrance while the page shows the arrival.
- With the Path tool, a way in goes to the bus that it's let go on, and to none if it's let go elsewhere. From the arrow in an entrance it goes to the chosen bus, and stays on the map if it stops short.
- If you let go anywhere on the bay, or within 3 ft of it, the line ends at the front axle. That end then moves with the bay, and the other points stay.
- The end of a dragged line is eased so that the bus stops square, where there's room. Easing changes it as little as it can, at most six tightest turns back from the bay, and looks for an ending that adds no wait or warning. It can miss one that exists.
- Dragging the white line eases it again if the bus would no longer stop in its bay. Moving the bay, nudging a point or removing one doesn't.

### Bay letters

Proved:

- No two bays share a letter. That's checked each time a plan is read or its buses change.
- Moving, dragging or removing something reletters no bay, and the letter that's picked for a new bay is the first that's not in use.

Only tested:

- A bay keeps its letter through the other edits, Undo, a reload, Save and Open.
- A plan that was saved before bays kept their letters opens with them in the order that the buses were placed, as it showed them then. A file that gives two bays one letter is turned down, with the reason.

### Entries

These are only tested.

- An entry ends at Enter, or when you leave its field by key, mouse or finger, or leave the page. It goes to the bus, shape or plan that it was typed for, as one step of Undo.
- A click or a tap that ends an entry takes effect too, after the entry.
- A number is read with the digits and the decimal mark of the browser's language. So "35,5" is 35.5 in German, and is turned down in English. The digits 0 to 9 and a decimal point always work.
- An entry that isn't taken gets a notice that says so. That includes a blank number, a number with anything after it, and an entry that's canceled by Escape or by a change in another tab.

### The rehearsal

An order is for buses that go one at a time. The rehearsal lets them overlap, at 5 mph, so its total time is only a rough guide. It's proved that its timetable keeps to the order that it's given, with the buses at least three seconds apart. That the moving buses keep clear of each other is only tested.

## Where the proofs stop

- **A parked bus counts as exactly in its bay,** though a way in may stop up to 6 in from it. So another bus may pass up to 6 in nearer than the clearance. It could touch if the clearance, or a gap from nose to tail, is 6 in or less.
- **Nothing is checked past the end of a path,** or before the start of a way in, except for buses that are parked in that gate. A building there goes unnoticed.
- **That a patch covers the body all through its step is only tested.** A patch has straight edges, and is grown a little to cover the body's arcs, with up to about an inch to spare for an ordinary bus.
- When a bus pulls away from one that's parked close behind, its first patch isn't grown, or any turn would seem to back toward that bus. So in that step its tail may pass about an eighth of an inch nearer than is measured, or about 2 in for the longest tail that can be entered.
- When a bus pulls up close behind another, its last patch isn't grown either, and may be a sixteenth of an inch nearer than where the bus stops.
- Distances are measured between whole outlines, and not just their corners. They're proved to a sixteenth of an inch, for points within 10,000 ft of the site's middle. The site ends at 1,500 ft. That a bus's body stays in range is only tested.
- How closely a white line follows its points is proved for up to 300 points and under a million steps, from a front axle within 2,000 ft of the middle. That it takes the points in order, and doesn't wander between them, is only tested.
- That the page works out which way the bus faces after each step, and so doesn't refuse a good path as too tight, is only tested.
- A building with no rounded corners is proved to be as it was drawn. Rounding a corner is only tested.
- A claim says nothing about a call that panics or never ends.

## Limits

- Drawing needs a pointer. A keyboard can choose a bus from the list, measure, tick, move, turn or remove it, find it a path or a way in, zoom, rehearse and print. It can't draw a shape or a path, place a bus, an entrance or an exit, pan, or select anything but a bus.
- The page fits a window that's 375 pixels wide or more, and shows all nine tools there. Touch has only been tried in Chromium's emulation.
- An entry that's turned down as you close or reload the page gets no notice, since the page has gone.
- The aerial photo isn't saved, and can't be moved. It's put in the middle of the view, so to line it up, after a reload too, pan the map and choose the file again. It stays over the map after New.
- Undo goes back 200 steps. A held key that moves or turns something is one step, but holding Delete can take two: it removes a point or a corner, and then its bus or shape. Undo starts over after a reload, or a change in another tab. Escape or another tool drops a half-drawn shape, and Undo doesn't bring that back.
- Undo brings back a plan that was replaced, but not the view of it. If it's off the screen, choose **Show the whole site**.
- A file can have up to 1,000 buses and 200,000 ft of path, counting the ways in. There's no limit on its shapes. The page keeps a larger plan and Save writes it, but Open says only that the file isn't a plan that it can open.
- A swing that peaks between two steps can read low. Where a nose cuts across a sidewalk's square corner, that has been up to 0.6 ft.
- The printed drawing doesn't get a page of its own, so it can't be read for a site that's long from north to south. Along 800 ft of driveway, the bay letters are about 2.5 pt. The tables are still right.

## The code

    stet prove          # proves the claims
    stet test           # runs the tests, which need Chromium
    stet test --scripts # also prints a PDF and checks it, which needs Python
    stet release        # writes the site to site/dist

Under site/src, rules/ has no state or views, state/ has what the page remembers, and map/, panel/ and sheet/ draw it. Start at rules/review.stet, where the three rules of SPEC.md are claims on the type `Review`.

In the code a *leg* is the departure or the arrival, a path is a *way out*, and a *trip* is a way out or a way in. Each job in rules/ that differs by leg has a file for each, and one for what they share.

| Job | Both legs | Departures | Arrivals |
|-|-|-|-|
| Reviewing a whole plan | review.stet, review/questions.stet | review/departures.stet, review/ticks.stet | review/arrivals.stet |
| Judging one bus's trip | trip.stet | way_out.stet | way_in.stet |
| Saying why one bus waits for another | parking.stet | blocks.stet | shutting_out.stet |
| Searching for a trip | search.stet | search_out.stet | search_in.stet |
| Fitting a trip to a drag | path.stet | | approach.stet, easing.stet |

These are the other files in rules/.

- plan.stet, bus.stet, ground.stet and letters.stet define what's saved, and examples.stet has the plans to start from.
- route.stet moves a bus along its white line, sweep.stet gives the ground that it covers, and hazards.stet gives the warnings.
- order.stet turns the waits into an order or circles, and timetable.stet times the rehearsal.
- finder.stet decides what Find a path and Find a way in offer. drags.stet, parts.stet and placing.stet make the other edits, and sameness.stet says when a drag can reuse a trip.
- geometry.stet measures. distance.stet and waiting.stet define the words that the claims use, and proofs/ has the lemmas about geometry and about reversing an order.

Anything that's typed in goes through `Field`, in panel/fields.stet, and state/entries.stet says when that entry ends.

A file's tests are beside it, under the same name. rules/model.tests has the plain model, rules/symmetry.tests has the mirror images, and panel/leaves_first.tests follows a tick through the page. The tests share the plans in rules/lots.tests and the steps in helpers.tests, and app.tests runs the example above.

The page uses Stet's look, icons, uploads, data_table, gestures, undo, dialog, toasts, tabs, menus, tooltips and shortcuts. It leaves out zoomable, which is for a picture that has edges; sortable, since the order is worked out and not chosen; and panes, since the side panel has one useful width and goes under the map on a phone.
