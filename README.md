# School Bus Loop Fit

A planner for a school's bus loop. It sweeps each bus's body along its way out, shows the rear wheels cutting in and the tail swinging over the sidewalk, works out who blocks whom, and prints the bay markings with a departure order.

It's a web page with no server, written in Stet. Stet's pages are experimental, and this one has only been tried in Chromium.

    stet run --watch    # serves it at http://127.0.0.1:8080
    stet prove          # proves the claims
    stet test           # runs the tests, which need Chromium
    stet release        # writes the site to site/dist

## Using it

It opens on fourteen buses in a loop built for eight. **New** has two more examples and an empty field.

1. Draw the **Driveway**, lay **Sidewalk**, **Lawn** and **Building** over it, and mark an **Exit**. Click the plan's title to trace from an aerial photo.
2. Place each **Bus**, and enter its length, wheelbase and tightest turn under Details.
3. Drag a **Path** from each bus to an exit, or choose **Find a path**. Drag the white line to adjust it.
4. **Run the dismissal** to watch it, and open the **Printout**.

The plan is kept in the browser, and **Save** writes it to a file. Help lists the keys.

## The rules

These are proved for every plan, in site/src/rules/route.stet, order.stet and review.stet.

- **No accepted path turns tighter than its bus can.** A drive is worked out in steps of about 1.5 ft. In each step of an accepted path, the bus turns no more than it would on its tightest circle. That circle puts the outer front wheel on the radius that was entered. The page checks this each time it reviews a path, and the proof is that nothing is accepted without passing.
- **The departure order lists each bus once, after every bus that blocks it.** An order is given exactly when every bus has an accepted path and there's no circle.
- **If buses block one another in a circle, they are named and no order is given.** Every bus that's in any circle is named, and every circle that's named is real.
- No bus is sent while its sweep is found to come within the clearance of a bus that's still parked.

The rest is only tested. That includes the geometry that feeds those rules: smoothing a path, how the rear axle follows the front, the swept shape, and whether that comes near a parked bus. It also includes the sidewalk and curb warnings, Find a path, the rehearsal, the printed measurements, saving, and everything that's drawn. The tests compare with answers worked out by hand, such as the off-tracking and tractrix formulas.

## What the brief left open

- Lengths are in feet, and doors are on the right. The tightest turn is the curb-to-curb radius.
- Buses only go forward, at a crawl, and can turn their wheels while standing. A body is a rectangle with a wheel at each side of each axle. Allow for mirrors with the clearance, which is 1 ft unless you change it.
- A parked bus blocks any bus whose body would come closer than the clearance. So two that are parked closer than that block each other, and the page says why.
- A path is also refused if it hits a building or doesn't end at an exit. A refused path stays on the map to be mended, and there's no order until it is.
- A wheel off the driveway, or a corner of the body over a sidewalk, is a warning. It's printed beside the order.
- The order is for buses that leave one at a time. The rehearsal lets them overlap, at 5 mph and at least three seconds apart, so its total time is only a rough guide.
- Bays are lettered in the order they were placed, so removing one reletters those after it.
- Find a path can miss a way out that exists. Drawing needs a mouse or a finger. The aerial photo isn't saved.

## The code

Under site/src, rules/ has no state or views, state/ has what the page remembers, and map/, panel/ and sheet/ draw it.

It uses Stet's look, icons, uploads, data_table, gestures, undo, dialog, toasts, tabs, menus, tooltips and shortcuts. It leaves out zoomable, which is for a picture that has edges; sortable, since the order is worked out and not chosen; and panes, since the side panel has one useful width and goes under the map on a phone.
