# Coastal Chart Table

Chartwork practice for a sailing exam. The page invents 9,999 numbered coasts, and sets five exercises on each: a heading in slack water, a three-point fix, an estimated position, a course to steer, and a passage round a hazard. You plot with parallel rules and dividers. The debrief then sails your answer, names any of 15 classic slips that would explain it, and shows the working.

It's written in Stet, whose pages are experimental. It has only been tried in Chromium.

    stet run --watch    # serves it on port 8080, and needs Node 22.15 or later
    stet test           # runs the tests
    stet prove          # proves the claims
    stet release        # writes the site to site/dist

## Using it

1. Choose an exercise and a level. Crew has variation, Mate adds deviation, and Skipper adds leeway.
2. Drag the rules by their body to slide them, and by a brass end to turn them. Drag or click their pencil to draw. Carry the dividers by the hinge, open them by the blue leg, and swing an arc. Both settle on charted points and on the places where your lines cross. The arrow keys move them too.
3. Type a heading and a time, or drag the pin to your position, and press **Sail it**.

Turn **Readouts** off to take bearings from the rose and distances from the latitude scale, as on paper. The address names the problem, so it can be shared. The logbook is kept in your browser. Pencil work lasts until the page is reloaded.

## Its rules

**Bearings wrap through north, and are whole degrees from 0 to 359.** It's proved that wrapping, reciprocals, the angle between two bearings and compass corrections are right, including through north (rules/bearing.stet). Rounding a measured angle, writing it in three figures, and refusing a typed 360 or 12.5 are only tested.

**A mistake is named only if making it reproduces your answer within tolerance.** That's proved, and so is that an answer within tolerance of the right one is accused of nothing (rules/marking.stet). Working out what the right answer is, and what each slip gives, is only tested, against sums done by hand. So is that a slip which fits does get named.

**A track that crosses a charted hazard never passes.** It's proved that a passing track runs unbroken from the start, and that no point of it lies on the outline of any hazard (rules/marking.stet and rules/geometry.stet). These are only tested: turning headings into that track, telling whether a leg starts inside a hazard, and that the outlines drawn are the ones checked.

**A passage never passes if its plotted route touches a hazard,** however good its figures, and even if the boat misses it. That's proved in the same way, for every leg from Start through each waypoint to the buoy (rules/marking.stet and rules/problem.stet). Such a route can still be handed in. If the boat strikes or leaves the chart, the debrief reports that. Otherwise it names the first hazard along the route, as in "Route crosses Tinker Rocks", says which leg, and marks the place with a yellow diamond, where a strike has a red ring. Finding which hazard comes first is only tested, as is that the waypoints judged are the ones drawn.

**An answer within tolerance passes if its track is clear, and in a passage its route too.** That's proved, and so is that a clear track is never called aground, and a clear route never said to cross a hazard (rules/marking.stet). It rests on the same tested parts as the rules above.

It's also proved that an answer outside tolerance never passes, that sliding the rules keeps their angle, and that carrying the dividers keeps their span.

All else is only tested, including everything that the page shows and every gesture. Page tests work each exercise from start to debrief. `slow/every_chart.sh` checks that every problem on every chart can be passed. It takes a few minutes, so the gate tries only some 50 charts.

## Where the brief was silent

- The tolerance is 2° for a heading, 0.2 miles for a position, and for a time 2 minutes or 5%, whichever is more. Each leg of a passage is marked against your own waypoints.
- A position is sailed too. The skipper sets a faultless course to a buoy from where you said the boat was, and she sails it from where she really is.
- The hazards are land, drying shore, anything inside a dotted danger line, and the chart's edge. Touching one counts. All other water is safe, whatever its depth.
- Slips are tried one at a time, either throughout or on one leg. If several fit, all are shown. Two slips together aren't recognized, except for both compass corrections backward.
- A problem is only set if each slip that it allows would fail. For a passage, that's checked on one safe route, and you may choose another.
- The tide is the same everywhere for the whole of a problem, and deviation is one figure rather than a card. A passage is motored in a calm, so it has no leeway, and a fix has neither leeway nor tide.

## The code

Under site/src, chart/ invents a coast, rules/ sets and marks problems, desk/ has the instruments and the draft answer, and words/ has what the page says. None of those has any vars or views. views/ draws them, and app.stet holds the state. A chart comes only from its number, so changing how charts or problems are invented changes what old links and logbook entries lead to.

The page uses Stet's look, zoomable, data_table, undo, icons, tabs, dialog, tooltips and shortcuts. It leaves out toasts, since a complaint belongs beside its form until it's mended, and extra/gestures, since zoomable already pans the chart and the instruments need dragging that settles on points.
