# Coastal Chart Table

Chartwork practice for a sailing exam. The page invents 9,999 numbered coasts, and sets five exercises on each: a heading in slack water, a three-point fix, an estimated position, a course to steer, and a passage round a hazard. You plot with parallel rules and dividers. The debrief then sails your answer, names any of 20 classic slips that would explain it, with the likeliest first, and shows the working.

It's written in Stet, whose pages are experimental. It has only been tried in Chromium.

    stet run --watch    # serves it on port 8080, and needs Node 22.15 or later
    stet test           # runs the tests, and with --scripts those in test/ too
    stet prove          # proves the claims
    stet release        # writes the site to site/dist

The site needs plain hosting, which is any web server that hands out the files in site/dist. It won't open from a file.

## Limits

- A plot ends with its tab. Closing the tab loses pencil work and answers, with no warning.
- Two slips together aren't named, except for both compass corrections backward.
- A few cramped charts, such as 5755, pause the page for some seconds while they're invented. A few Navigator problems, such as the passage on 3390, add a second or two.
- From a wrong pin that's dead downwind of the buoy, or within the leeway of that, no heading makes the skipper's track good. The boat strays from it by twice the leeway.
- Panning stops at the paper's edge. So a handle that hangs beyond that, such as an end of the rules, stays hidden until its instrument is moved or turned.

## Using it

1. Choose an exercise and a level. Crew has variation, Mate adds deviation, Skipper adds leeway, and Navigator adds tables.
2. Drag the rules by their body to slide them, and by a brass end to turn them. Drag or click their pencil to draw. At any span, carry the dividers by the hinge, and open or close them by the blue leg's collar, which leaves the needle where it is. Then swing an arc. Both settle on charted points and on the places where your lines cross. The arrow keys move them too, and a zoomed chart pans to show a handle that you tab to or move out of view. Taking one with a pointer pans nothing. When a second finger lands on the chart, whatever the first was dragging is put back, nothing is drawn, and the two zoom as on bare paper.
3. Type a heading and a time, or drag the pin to your position, and press **Sail it**.

When your answer is wrong, the debrief leads with the **most likely slip**. Of the slips that fit, that's the one whose own figures have the smallest gap from yours.
- For headings and times, the gap is the differences in degrees, the short way round, and in minutes, added up over the legs. In a passage, it's measured to the figures that are printed with the slip, whether that's made throughout or on one leg. A slip that fits throughout is named as that, even if making it on one leg would come nearer.
- For a position, the gap is the distance from your pin to the slip's position, to the nearest hundredth of a mile, with halves up.
- If several tie for nearest, they all lead, as "Equally likely slips". Any others follow under "Less likely", nearest first, and show only their titles until you open them.
- Slips that tie keep the fixed order in which they're tried. The logbook records every slip that fits, in that fixed order, however likely it is.

In any exercise, a pass may come with a **caution**, since an answer that comes of a slip can still be within tolerance. Each slip that applies is tried, and in a passage it's made on every leg. You're cautioned for each whose figures reproduce yours within tolerance, and whose gap from yours is smaller than the right answer's, so a tie gives none. The gap is the one above. Cautions are listed nearest first, and those that tie keep the fixed order. A caution gives the slip's title, its lesson and its figures. The logbook records a plain pass.

**Undo** and **Redo** go through one list of steps: each pencil mark, rubbing out, and adding or removing a waypoint. Typing and dragging aren't steps, and don't clear Redo. Undo puts back a removed waypoint, or takes away an added one, and restores the figures of the legs that the step changed. Whatever has since been typed on other legs, or dragged elsewhere, stays. Redo brings back exactly what that Undo replaced, and a second Undo what that Redo replaced. A double click on Remove takes one waypoint.

Turn **Readouts** off to take bearings from the rose and distances from the latitude scale, as on paper. The address names the problem, so it can be shared. Your pencil work and your answer to each problem outlast a reload, and last until the tab is closed, if the browser has room for them. A reload puts the instruments back, closes a debrief, and forgets what Undo could take back. After the browser's Back or Forward, every problem has your latest pencil work and answer in that tab, however you reach it. Whatever a reload forgets may go then too.

The **logbook** is kept in your browser. If some entries can't be read, it says how many, shows and totals the rest, and leaves the damaged ones stored. It also says if the browser refuses to read it, or is still reading. "Nothing is logged yet" is only for a logbook that's known to be empty.

## Navigator's tables

Navigator is like Skipper, but you look up the deviation and the tidal stream. Each chart has its own deviation card and its own table of streams. A heading in slack water needs only the card. A fix has no tables, and keeps its one figure for deviation.

**The deviation card** lists every 30° by compass, with the deviation and the magnetic heading.
- Enter it by the heading that you have: compass for an estimate, and magnetic for a heading to steer. Interpolate between the rows on either side, through north too. Round to a whole degree, with halves away from zero.
- The boat has the deviation of the compass heading that she's steering, right or wrong. Rounding may leave a right heading 1° out.
- The three slips in steering deviation always apply. Someone making any slip reads the card at the heading that their working has reached.

**The tidal streams** give a set, a spring rate and a neap rate for each hour from HW−6 to HW+6, and the mean spring and neap ranges. The briefing gives the time of high water in UT, the day's range, and the time that you leave Start, all on one day. In about half the problems your clock is on summer time, an hour ahead of UT.
- A tidal hour runs from 30 minutes before its time to 30 after, and a boundary belongs to the later hour. You leave in one from HW−5 to HW+5.
- The day's range is at neaps, at springs or, usually, between them. The rate lies between the two rates in the same proportion, to the nearest tenth, with halves up.
- The stream of the hour in which you leave holds for the whole problem. An estimate's run, and Steer's right answer, end within that hour.
- There are five slips in this lookup: an hour too early, an hour too late (as from forgetting summer time), before and after high water confused, the spring rate, and the neap rate. Each applies only where it changes the set or the rate that's read.

Nothing gives away a looked-up figure, or its row, before you sail. The working then shows each lookup step by step, and marks the rows used. At every level, the debrief can show the question again, with any tables.

## Its rules

Each rule says which part of it is proved, and which is only tested. They all share these gaps:
- **The trigonometry is only tested,** against sums done by hand and on generated input. That's measuring a line's angle, laying off a bearing, solving the tidal triangle, and finding the middle of three position lines. So the proofs don't show that the right answer, or a slip's, is right in those steps.
- **What the page draws and says is only tested,** unless a rule says otherwise. So are every gesture, the working, and that a plot outlasts a reload. Page tests work each exercise from start to debrief.
- **A proof doesn't rule out a crash.** The proofs about what a click or a key does also rest on Stet's experimental model of a page.

**Bearings wrap through north, and are whole degrees from 0 to 359.**
- Proved (rules/bearing.stet, desk/draft.stet): wrapping, reciprocals, the angle between two bearings and compass corrections are right, including through north. A measured angle goes to the nearest whole bearing, and that's written in three figures. A heading is only accepted as the whole number that was typed, so 360 and 12.5 are refused.
- Only tested: that a properly typed answer is accepted.

**Reading Navigator's tables gives exactly the stream and the deviation that the boat sails with, and that you're marked by.**
- Proved (rules/deviation.stet, rules/tides.stet, rules/navigation.stet): the card, the tidal hour and the rate are read by the rules above, for any card, table and time. The boat sails with that stream, and with the deviation of the compass heading that she's given. The right answer is worked from the same stream and card, and rounding on the card leaves her heading at most 1° out.
- Only tested (words/briefing.tests, views/printed_tables.tests): that the tables and times on the page are the ones that are read. A test that works from just the printed words gets the same figures on 30 charts, and passes on the page on four. Page tests also check that nothing shows a figure or its row before you sail, and that the working marks the rows used.
- Only tested (chart/tables.tests, rules/setter.tests): that every chart's card is smooth and its stream floods and ebbs, that a run ends within its tidal hour, and the mix of days.

**A mistake is named only if making it reproduces your answer within tolerance.**
- Proved (rules/marking.stet): that rule. Also, if your answer is wrong, each slip that applies to the problem and fits, throughout or on one leg, is named. No other slip is. An answer within tolerance of the right one has no slip named, except in a caution.
- Proved (rules/slip.stet): what each slip does to an answer, such as that variation applied backward turns the magnetic heading by twice the variation, and leaves the time alone. Any card is read at the heading that this reaches. A slip in the tidal lookup applies just where it changes the stream, and with a card the three in steering deviation always apply. The right estimate is where the boat really gets to. The right fix corrects its sights for variation alone. The right heading allows for leeway, variation and deviation, each the right way.
- Only tested (words/report.tests): that each slip is shown under its own title, and with its leg's number.

**Nothing in the debrief's list of slips is further from your answer than one that comes after it.**
- Proved (rules/likelihood.stet, rules/marking.stet): that rule, by the gap that's described above. Ranking drops no slip and adds none, and slips that tie keep their order. The nearest all lead, and only those do.
- The proof goes by the figures that are printed with each slip, and a slip that fits throughout is printed that way. So one that you made on just one leg can be "Less likely", even though making it there gives exactly your figures.
- Only tested (views/debrief_card.tests): that the page draws the slips in that order, under the right headings, and with the figures that were measured to. So is opening a less likely one, by pointer or keyboard.

**A caution never changes a verdict, is never given for exactly right figures, and names only a slip that reproduces your answer within tolerance.**
- Proved (rules/marking.stet): that rule, and that a pass in any exercise is cautioned for just the slips that are described above, in that order. A failed answer gets none.
- Only tested (views/debrief_card.tests): that the page draws the cautions in that order, with their lessons and figures.

**A track that crosses a charted hazard never passes.**
- Proved (rules/marking.stet, rules/navigation.stet): the track runs unbroken from the start. Each stretch has the heading and time that were ordered, and ends where the run through the water and the tide's drift take the boat. No point of a passing track is on a hazard's outline, and no position on it, in whole thousandths of a mile, is inside one.
- Proved (rules/geometry.stet): "inside" means what it should. Water beyond an outline's furthest corner is outside, a path that misses the outline stays on its side, and one that goes through a single edge changes side.
- Only tested: that the hazards cover the land and the chart's edges, and that the outlines drawn are the ones checked. The drawing is read back on 24 charts, and the rings round thin patches on 17.

**A passage never passes if its plotted route touches a hazard,** however good its figures, and even if the boat misses it. Such a route can still be handed in. If the boat strikes or leaves the chart, the debrief reports that. Otherwise it names the first hazard along the route, as in "Route crosses Tinker Rocks", says which leg, and marks the place with a yellow diamond, where a strike has a red ring.
- Proved (rules/marking.stet, rules/hazard.stet): that rule, for every leg from Start through each waypoint to the buoy. A strike or a crossing names the first hazard that's really touched. It has the place of that touch, to a thousandth of a mile, and its minute or its leg.

**An answer within tolerance passes if its track is clear, and in a passage its route too.**
- Proved (rules/marking.stet): that rule, and that an answer outside tolerance never passes. A clear track is never called aground, and a clear route is never said to cross a hazard.
- Only tested (words/briefing.tests): that the briefing gives the figures that an answer is marked by. A test that does its own sums, from just the briefing and the chart, passes every problem on 30 charts.

**The page shows, logs and ticks a pass only for an answer that passed.**
- Proved (desk/work.stet): the answer that's marked is the pin, or the waypoints and figures, that you gave. It's always marked on the problem and the chart that are open. The route that's kept for drawing beside a pass is clear of that chart's hazards.
- Proved (words/report.stet, saved.stet, rules/logbook.stet): the headline is "Passed" just for a pass. A logbook entry has its debrief's problem and slips, and whether it passed. A problem's tab earns its tick just when there's an entry that passed.
- Checked by the compiler (app.stet): no code outside rules/logbook.stet can make an entry, except from a debrief or by reading JSON.
- Only tested: turning a latitude and longitude into the pin's position, the logbook's totals, what it says of entries that it can't read, and setting each leg's ticks and crosses beside the right figures.

**No logbook entry is dropped or repeated, so long as the browser will save it.** If it won't, a notice says so, and the entry shows only on the page that's open.
- Proved (app.stet, saved.stet): each answer that's sailed is handed to the logbook once, and one that's refused isn't.
- Checked by the compiler (app.stet, package.stet): nothing else sails an answer or hands the logbook an entry, and no module but ledger.stet can change or remove a stored one.
- Only tested (ledger.tests, views/logbook_page.tests): that ledger.stet's one-line `write` stores each entry under a new key and leaves the others, and that the browser keeps them. That's tried with 60 sailings, and with two tabs and 260 earlier entries. No proof covers ledger.stet, so a mistake there that only dropped entries from a longer logbook wouldn't be caught.

**Undo straight after Add or Remove gives back your route and every figure, and Redo straight after Undo loses nothing.**
- Proved (desk/proofs/undo.stet): that rule, for the waypoints, the figures and the pencil marks.
- Checked by the compiler (app.stet): the page only calls the functions that add or remove a waypoint as a step, for Undo or Redo, or to start a blank passage.
- Only tested (desk/work.tests, views/toolbar.tests): what Undo keeps of later typing and dragging, and the order of several steps, both against a model. So are the buttons, and the double click.

**No move through the browser's history loses your latest work in that tab, or writes older work over it,** so long as the browser has room to store it.
- Only tested (test/back_and_forward.cjs): the built site is worked in Chromium, between links, reloads, other sites, Back and Forward, by set steps and at random. That's done both as Chromium drops the pages that it had kept for Back, and with it keeping them all.

**Every chart and problem stays as it was published,** since old links and logbook entries have only its number.
- Only tested (rules/published.tests): the gate checks the fingerprints of some 200 charts, with their problems and tables, both natively and as the page's JavaScript. If one changes, mend the code, and don't record a new one.

It's also proved that sliding the rules keeps their angle, and that carrying the dividers keeps their span. Both go to the place on the chart that they're moved to.

All else is only tested. `slow/every_chart.sh` checks the fingerprints of all 9,999 charts, and that every problem on them can be passed. It takes some minutes, so the gate tries passing only some 50 charts.

## Where the brief was silent

- The tolerance is 2° for a heading, 0.2 miles for a position, and for a time 2 minutes or 5%, whichever is more. Each leg of a passage is marked against your own waypoints.
- A position is sailed too. The skipper sets a faultless course to a buoy from where you said the boat was, and she sails it from where she really is.
- The hazards are land, drying shore, anything inside a dotted danger line, and the chart's edge. Touching one counts. All other water is safe, whatever its depth. A green ring goes round the whole of each drying patch that's under 0.15 miles wide, however long it is. That's one which fits between two parallel lines less than 0.15 miles apart, counting any part of it that's off the chart's edge. The ring isn't itself a hazard, and a pond gets none.
- Slips are tried one at a time, either throughout or on one leg. If several fit, all are listed, with the likeliest first.
- A problem is only set if the exact figures of each slip that it allows are out of tolerance. A slip can still pass, if your figures are rounded or a little out, or if you take a passage by another route than the one that was checked. That's why there are cautions.
- The tide is the same everywhere for the whole of a problem, and below Navigator, deviation is one figure rather than a card. A passage is motored in a calm, so it has no leeway, and a fix has neither leeway nor tide.
- About three in four of Navigator's days are between neaps and springs, and well away from both. Its estimates last 36 to 48 minutes, and its courses to steer are at most 5 miles, to fit in a tidal hour. A passage may run on past the hour, and keeps the same stream.
- Each chart's tables are drawn at random from its number, so two charts can have the same card by chance.

## The code

Under site/src, chart/ invents a coast and its tables, rules/ sets and marks problems, desk/ has the instruments and the draft answer, and words/ has what the page says. None of those has any vars or views. views/ draws them, and app.stet holds the state. ledger.stet stores the logbook, and saved.stet the rest. kept_pages.stet has the browser drop any outdated page that it's keeping for Back. The longer lemmas are in rules/proofs/ and desk/proofs/.

The page uses Stet's look, zoomable, data_table, undo, icons, tabs, dialog, tooltips and shortcuts. It uses extra/gestures only for a pinch that starts on a handle, since zoomable pans the chart and the instruments need dragging that settles on points. It leaves out toasts, since a complaint belongs beside its form until it's mended.
