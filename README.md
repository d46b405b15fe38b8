# Coastal Chart Table

This web page gives you chartwork practice for a sailing exam. It invents 9,999 numbered coasts, and sets problems on each. You plot with parallel rules and dividers, and the page then sails your answer to show where the boat would really have gone.

It's written in Stet, whose pages are experimental, and it has only been tried in Chromium.

## The words that it uses

- A **problem** is one exercise, at one level, on one chart. Its **briefing** gives the question and its figures.
- The five **exercises** are a heading in slack water (Heading), a three-point fix (Fix), an estimated position (Estimate), a course to steer (Steer), and a passage round a hazard (Passage).
- There are four **levels**. Crew has variation, Mate adds deviation, and Skipper adds leeway. **Navigator** is like Skipper, but you look up the deviation and the tidal stream in tables.
- Your **plot** is your pencil work and your answer. An answer is a heading and a time for each leg, or a **pin** at a position.
- In a passage, the **route** is the line that you lay from Start, through your waypoints, to the buoy. In any exercise, the **track** is where the boat really goes.
- The **debrief** sails your answer, says whether it passed, and can show the working. The **logbook** records each answer that you sail.
- A **slip** is one of 20 classic mistakes, such as reversing the tidal stream. It **fits** if making it would give your answer, near enough. A wrong answer's debrief names the slips that fit.
- A **caution** warns you that your answer passed, but is nearer to a slip's figures than to the right ones.

## Starting it

    stet run --watch    # serves it on port 8080, and needs Node 22.15 or later
    stet test           # runs the tests, and with --scripts those in test/ too
    stet prove          # proves the claims
    stet release        # writes the site to site/dist

A release needs plain hosting, which is any web server that hands out the files in site/dist. It won't open from a file.

## Working one problem

1. Start the page, and open `/?chart=1&exercise=heading&level=crew` on port 8080. You're at Start, bound for Bosun buoy. The boat's speed is 5.0 kn, the tidal stream is slack, and the variation is 12°W.
2. Drag the rules until their red ring is on Start, and drag a brass end onto the buoy. That end reads 112°, which is the true bearing.
3. Carry the dividers until their red needle is on Start, and open the blue leg to the buoy. They read 6.36 M, which takes 76 minutes at 5 knots.
4. Westerly variation should be added, but make a slip, and subtract it. Type 100 for the heading and 76 for the time, and press **Sail it**. The debrief says:

   > **Aground on Kettle Rocks**
   >
   > The boat strikes after 68 minutes.
   >
   > **Most likely slip**
   >
   > **Variation applied backward**
   >
   > From chart to compass, 12°W is added. Error west, compass best; error east, compass least.
   >
   > This slip alone gives 100°C for 76 min.

5. Press **Back to my plot**, change the heading to 124, and sail it again. The debrief says "Passed", and "After 76 minutes, the boat is 0.03 M from Bosun buoy." The Heading tab earns a tick.

## What is proved, at a glance

A rule that's proved holds for every input. One that's only tested has held for the inputs that were tried. Each row links to its rules and their detail.

| Subject | Proved | Only tested |
|-|-|-|
| [Bearings](#bearings) | They wrap through north, in whole degrees from 0 to 359. | A properly typed answer is accepted. |
| [Passing](#passing) | An answer passes just when it's within tolerance and clear of hazards. | The briefing gives the figures that you're marked by. |
| [Hazards](#hazards) | A track or a route that touches one never passes. | The hazards that are drawn are the ones that are checked. |
| [Slips](#slips) | A wrong answer has just the slips that fit it named. | Each is shown under its own title. |
| [The likeliest slip](#the-likeliest-slip) | Slips are ranked nearest first. | The page draws them in that order. |
| [Cautions](#cautions) | A pass gets just the cautions that it should, nearest first. | The page draws them in that order. |
| [Navigator's tables](#navigators-tables) | They're read by their rules, and the boat sails by what's read. | The printed tables are the ones that are read. |
| [The logbook](#the-logbook) | Each answer is handed to it once, and only a pass is logged as one. | The browser keeps every entry. |
| [Undo and Redo](#undo-and-redo) | Undo straight after Add or Remove loses nothing, and nor does Redo after Undo. | Undo keeps later typing and dragging. |
| [The instruments](#the-instruments) | The rules keep their angle as they slide, and the dividers their span. | Every gesture and key does as it should. |
| [Keeping your plot](#keeping-your-plot) | Nothing is proved. | It outlasts a reload, Back and Forward. |
| [Charts and problems](#charts-and-problems) | Each part of a chart has its own stream of random numbers. | They stay as published, and each can be passed. |

Whatever isn't called proved below is only tested, and the proofs all share these gaps:
- **The trigonometry is only tested,** against sums done by hand and on generated input. That's measuring a line's angle, laying off a bearing, solving the tidal triangle, and finding the middle of three position lines. So the proofs don't show that the right answer, or a slip's, is right in those steps.
- **What the page draws and says is only tested,** including the working, unless a rule says otherwise. Page tests work each exercise from start to debrief.
- **A proof doesn't rule out a crash.** The proofs about what a click or a key does also rest on Stet's experimental model of a page.

## How an answer is marked

Paths are under site/src, apart from test/ and slow/.

### Bearings

Bearings wrap through north, and are whole degrees from 0 to 359. A heading is only accepted as the whole number that was typed, so 360 and 12.5 are refused.

- Proved (rules/bearing.stet, words/notation.stet, desk/draft.stet): that rule holds. Wrapping, reciprocals, the angle between two bearings and compass corrections are right, including through north. A measured angle goes to the nearest whole bearing, and that's written in three figures.
- Only tested: a properly typed answer is accepted.

### Passing

An answer passes just when it's within tolerance and its track is clear of hazards. In a passage, its route has to be clear too. The tolerance is 2° for a heading, 0.2 miles for a position, and for a time 2 minutes or 5%, whichever is more. Each leg of a passage is marked against your own waypoints.

A position is sailed too. The skipper sets a faultless course to a buoy from where you said the boat was, and she sails it from where she really is. At every level, the debrief can show the question again, with any tables.

- Proved (rules/marking.stet, rules/tolerance.stet): an answer passes just when that rule says.
- Proved (desk/work.stet, words/report.stet): the answer that's marked is the pin, or the waypoints and figures, that you gave. It's always marked on the problem and the chart that are open. The headline is "Passed" just for a pass.
- Only tested (words/briefing.tests): the briefing gives the figures that an answer is marked by. A test that does its own sums, from just the briefing and the chart, passes every problem on 30 charts.
- Only tested: a latitude and longitude become the pin's position, and each leg's ticks and crosses are set beside the right figures.

### Hazards

The hazards are land, drying shore, anything inside a dotted danger line, and the chart's edge. Touching one counts. All other water is safe, whatever its depth.

A track that crosses a hazard never passes. Nor does a passage whose route touches one, however good its figures, and even if the boat misses it. Such a route can still be handed in. If the boat strikes or leaves the chart, the debrief reports that, and marks the place with a red ring. Otherwise it names the first hazard along the route, as in "Route crosses Tinker Rocks", says which leg, and marks the place with a yellow diamond.

A green ring goes round the whole of each drying patch that's under 0.15 miles wide, however long it is. That's one which fits between two parallel lines less than 0.15 miles apart, counting any part of it that's off the chart's edge. The ring isn't itself a hazard, and a pond gets none.

- Proved (rules/navigation.stet, rules/marking.stet): the track runs unbroken from the start. Each stretch has the heading and time that were ordered, and ends where the run through the water and the tide's drift take the boat.
- Proved (rules/marking.stet, rules/hazard.stet, desk/work.stet): no point of a passing track, or of any leg of a passing route, is on a hazard's outline. No position on either, in whole thousandths of a mile, is inside one. The route that's kept for drawing beside a pass is clear of that chart's hazards.
- Proved (rules/marking.stet, rules/hazard.stet): a clear track is never called aground, and a clear route is never said to cross a hazard. A strike or a crossing names the first hazard that's really touched. It has the place of that touch, to a thousandth of a mile, and its minute or its leg.
- Proved (rules/geometry.stet): "inside" means what it should. Water beyond an outline's furthest corner is outside, a path that misses the outline stays on its side, and one that goes through a single edge changes side.
- Only tested: the hazards cover the land and the chart's edges, and the outlines that are drawn are the ones that are checked. The drawing is read back on 24 charts, and the rings round thin patches on 17.

### Slips

A slip is named only if making it reproduces your answer within tolerance. The slips that apply to a problem are tried one at a time, in a fixed order, both throughout and on each single leg. If your answer is wrong, each one that fits is named. One that fits throughout is named as that, even if making it on one leg would come nearer. An answer within tolerance of the right one has no slip named, except in a caution.

- Proved (rules/marking.stet, rules/diagnosis.stet): those rules hold, and no other slip is named.
- Proved (rules/slip.stet): each slip does what it says to an answer. For example, variation applied backward turns the magnetic heading by twice the variation, and leaves the time alone. The right estimate is where the boat really gets to. The right fix corrects its sights for variation alone. The right heading allows for leeway, variation and deviation, each the right way.
- Only tested (words/report.tests): each slip is shown under its own title, and with its leg's number.

### The likeliest slip

Slips are listed nearest first, and those that tie keep their fixed order. They go by the **gap** between your figures and the ones that are printed with the slip.
- For headings and times, the gap is the differences in degrees, the short way round, and in minutes, added up over the legs.
- For a position, the gap is the distance from your pin to the slip's position, to the nearest hundredth of a mile, with halves up.

The nearest slip leads, as the "Most likely slip". If several tie for nearest, they all lead, as "Equally likely slips". Any others follow under "Less likely", and show only their titles until you open them. A slip that fits throughout is printed with those figures. So one that you made on just one leg can be "Less likely", even though making it there gives exactly your figures.

- Proved (rules/gaps.stet, rules/likelihood.stet): the gap and the order are as described. Ranking drops no slip and adds none. The nearest all lead, and only those do.
- Only tested (views/diagnosis.tests): the page draws the slips in that order, under the right headings, and with the figures that were measured to. A less likely one opens by pointer or keyboard.

### Cautions

A problem is only set if the exact figures of each slip that it allows are out of tolerance. A slip can still pass, if your figures are rounded or a little out, or if you take a passage by another route than the one that was checked. So in any exercise, a pass may come with cautions.

Each slip that applies is tried, and in a passage it's made on every leg. You're cautioned for each that fits, and whose gap from your figures is smaller than the right answer's. So a tie gives no caution, and nor do exactly right figures. Cautions are listed nearest first, as slips are, and each gives the slip's title, its lesson and its figures. A caution never changes a verdict, and the logbook records a plain pass.

- Proved (rules/marking.stet, rules/caution.stet): a pass is cautioned for just those slips, in that order, and a failed answer for none. Exactly right figures get none, and the verdict doesn't depend on them.
- Only tested (views/cautions.tests): the page draws the cautions in that order, with their lessons and figures.

### Navigator's tables

Each chart has its own deviation card and its own table of tidal streams. Reading them gives exactly the deviation and the stream that the boat sails with, and that you're marked by. A heading in slack water needs only the card. A fix has no tables, and gives one figure for deviation.

**The deviation card** lists every 30° by compass, with the deviation and the magnetic heading.
- Enter it by the heading that you have, which is compass for an estimate, and magnetic for a heading to steer. Interpolate between the rows on either side, through north too. Round to a whole degree, with halves away from zero.
- The boat has the deviation of the compass heading that she's steering, right or wrong. Rounding may leave a right heading 1° out.
- The three slips in steering deviation always apply. Someone making any slip reads the card at the heading that their working has reached.

**The tidal streams** give a set, a spring rate and a neap rate for each hour from HW−6 to HW+6, and the mean spring and neap ranges. The briefing gives the time of high water in UT, the day's range, and the time that you leave Start, all on one day. In about half the problems your clock is on summer time, an hour ahead of UT.
- A tidal hour runs from 30 minutes before its time to 30 after, and a boundary belongs to the later hour. You leave in one from HW−5 to HW+5.
- The day's range is at neaps or at springs, or on about three days in four it's between them, and well away from both. The rate lies between the two rates in the same proportion, to the nearest tenth, with halves up.
- The stream of the hour in which you leave holds for the whole problem. An estimate lasts 36 to 48 minutes, and a course to steer is at most 5 miles, so that the run or the right answer ends within that hour. A passage may run on past it.
- This lookup has five slips. They are an hour too early, an hour too late (as from forgetting summer time), before and after high water confused, the spring rate, and the neap rate. Each applies only where it changes the set or the rate that's read.

Nothing gives away a looked-up figure, or its row, before you sail. The working then shows each lookup step by step, and marks the rows used.

- Proved (rules/deviation.stet, rules/tides.stet, rules/navigation.stet): the card, the tidal hour and the rate are read by those rules, for any card, table and time. The boat sails with that stream, and with the deviation of the compass heading that she's given. The right answer is worked from the same stream and card, and rounding on the card leaves her heading at most 1° out.
- Proved (rules/slip.stet): the slips apply, and read the card, as described.
- Only tested (words/briefing.tests, views/printed_tables.tests): the tables and times on the page are the ones that are read. A test that works from just the printed words gets the same figures on 30 charts, and passes on the page on four. Page tests also check that nothing shows a figure or its row before you sail, and that the working marks the rows used.
- Only tested (chart/tables.tests, rules/setter.tests): every chart's card is smooth, and its stream floods and ebbs. A run ends within its tidal hour, and the days are mixed as described.

## How the page behaves

### The instruments

- **The rules** slide when you drag their body, and turn when you drag a brass end. Drag or click their pencil to draw.
- **The dividers** are carried by their hinge, and opened or closed by the blue leg's collar, which leaves the needle where it is. Both work at any span. **Swing an arc** draws that span round the needle.
- **Both settle** on charted points, and on the places where your lines cross.
- **The pin and the waypoints** are dragged into place.
- **The arrow keys** move any of those handles too. A zoomed chart pans to show a handle that you tab to or move out of view, but taking one with a pointer pans nothing.
- **A second finger** that lands on the chart puts back whatever the first was dragging. Nothing is drawn, and the two zoom as on bare paper.
- **Readouts** can be turned off, so that you take bearings from the rose and distances from the latitude scale, as on paper.

It's proved (desk/instruments.stet) that sliding the rules keeps their angle, and that carrying the dividers keeps their span. Both go to the place on the chart that they're moved to. Every gesture is only tested.

### Undo and Redo

Undo and Redo go through one list of steps. A step is a pencil mark, rubbing out, or adding or removing a waypoint. Typing and dragging aren't steps, and don't clear Redo. A double click on Remove takes one waypoint.

Undo puts back a removed waypoint, or takes away an added one, and restores the figures of the legs that the step changed. Whatever has since been typed on other legs, or dragged elsewhere, stays. Redo brings back exactly what that Undo replaced, and a second Undo what that Redo replaced.

- Proved (desk/proofs/undo.stet): Undo straight after Add or Remove gives back your route and every figure, and Redo straight after Undo loses nothing. That covers the waypoints, the figures and the pencil marks.
- Checked by the compiler (app.stet): the page only calls the functions that add or remove a waypoint as a step, for Undo or Redo, or to start a blank passage.
- Only tested (desk/work.tests, views/toolbar.tests): what Undo keeps of later typing and dragging, and the order of several steps, agree with a model. The buttons and the double click work.

### Keeping your plot

Each problem keeps your latest plot in that tab, so long as the browser has room to store it. No reload, Back or Forward loses it or writes older work over it, however you reach the problem. Closing the tab loses every plot, with no warning.

A reload puts the instruments back, closes a debrief, and forgets what Undo could take back. Back and Forward may do the same.

- Only tested (plots.tests, test/back_and_forward.cjs): page tests reload after each kind of change. The built site is also worked in Chromium, between links, reloads, other sites, Back and Forward, by set steps and at random. That's done both as Chromium drops the pages that it had kept for Back, and with it keeping them all.

### The logbook

The logbook is kept in your browser. An entry records every slip that was named for a wrong answer, in their fixed order, however likely each is. Only an answer that passed is logged as a pass, or earns its problem a tick. No entry is dropped or repeated, so long as the browser will save it. If it won't, a notice says so, and the entry shows only on the page that's open.

If some entries can't be read, the logbook says how many, shows and totals the rest, and leaves the damaged ones stored. It also says if the browser refuses to read it, or is still reading. "Nothing is logged yet" is only for a logbook that's known to be empty.

- Proved (app.stet, desk/work.stet, rules/logbook.stet): each answer that's sailed is handed to the logbook once, and one that's refused isn't. An entry has its debrief's problem and slips, and whether it passed. A problem's tab earns its tick just when there's an entry that passed.
- Checked by the compiler (app.stet, package.stet): nothing else sails an answer or hands the logbook an entry. No code outside rules/logbook.stet can make an entry, except from a debrief or by reading JSON. No module but ledger.stet can change or remove a stored one.
- Only tested (ledger.tests, views/logbook_page.tests): ledger.stet's one-line `write` stores each entry under a new key and leaves the others, and the browser keeps them. That's tried with 60 sailings, and with two tabs and 260 earlier entries. No proof covers ledger.stet, so a mistake there that only dropped entries from a longer logbook wouldn't be caught.
- Only tested: the totals are right, and so is what the logbook says of entries that it can't read.

### Charts and problems

The address names the problem, so it can be shared. Every chart and problem stays as it was published, since old links and logbook entries have only its number. Each chart's tables are drawn at random from that number, so two charts can have the same card by chance.

The tide is the same everywhere for the whole of a problem. Below Navigator, deviation is one figure rather than a card. A passage is motored in a calm, so it has no leeway, and a fix has neither leeway nor tide.

- Proved (rules/chance.stet): a chart's coast, its two tables and its 20 problems each have a different number for their stream of random numbers.
- Only tested (rules/published.tests): the tests check the fingerprints of some 200 charts, with their problems and tables, both natively and as the page's JavaScript. If one changes, mend the code, and don't record a new one.
- Only tested (slow/every_chart.sh): this script checks the fingerprints of all 9,999 charts, and that every problem on them can be passed. It takes some minutes, so `stet test` tries passing only some 50 charts.

## Limits

- Two slips together aren't named, except for both compass corrections backward.
- A few cramped charts, such as 5755, pause the page for some seconds while they're invented. A few Navigator problems, such as the passage on 3390, add a second or two.
- From a wrong pin that's dead downwind of the buoy, or within the leeway of that, no heading makes the skipper's track good. The boat strays from it by twice the leeway.
- Panning stops at the paper's edge. So a handle that hangs beyond that, such as an end of the rules, stays hidden until its instrument is moved or turned.

## The code

| Under site/src | What it does |
|-|-|
| chart/ | It invents a coast and its tables. |
| rules/ | It sets and marks problems. Start at setter.stet or marking.stet. |
| desk/ | It has the instruments, the draft answer and Undo. |
| words/ | It words the briefing, the tables, the debrief and the working, and notation.stet writes their figures. |
| views/ | It draws the page. surface.stet says what a press or a finger does on the chart. |
| app.stet | It holds the work that's open, and lays out the page. |
| plots.stet | It keeps each problem's work through a reload, Back and Forward. |
| ledger.stet, bookmark.stet, address.stet | They keep the logbook, the last problem opened, and the address. |

The first four have no vars or views. The longer lemmas are in rules/proofs/ and desk/proofs/. The spec functions and the tests' models restate the code on purpose, so keep each apart from what it checks. The page tests share the steps in helpers.tests, and those in views/pixels.tests for gestures that go by pixels. The scripts in test/ try what a page test can't.

The page uses Stet's look, zoomable, data_table, undo, icons, tabs, dialog, tooltips and shortcuts. It uses extra/gestures only for a pinch that starts on a handle, since zoomable pans the chart and the instruments need dragging that settles on points. It leaves out toasts, since a complaint belongs beside its form until it's mended.
