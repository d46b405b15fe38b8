# Reviews

The bugs in both reviews below have been mended, and the owner has settled their questions. README.md gives today's rules.

## 2027-01-08, at a677fa2

One bug was found. No answer was marked wrongly.

### Bug: the browser's Back button loses pencil work and answers

In one tab of Chromium:
1. Open `?chart=3&exercise=fix&level=crew`.
2. Open `?chart=3&exercise=heading&level=crew` in the same tab, as if pasting a shared link.
3. Click **Fix**, **Rule a line** and **Swing an arc**. Type 20.5 for the latitude and 30.5 for the longitude.
4. Press the browser's Back button, which returns to the fix.
5. Type 2 for the latitude, and reload.

**Right:** step 4 shows both marks and 20.5 and 30.5, and step 5 changes only the latitude. README.md says that your pencil work and your answer to each problem "outlast a reload, and last until the tab is closed".

**Seen:** step 4 shows no marks and empty fields, with no warning. A reload straight away brings the work back, but step 5 overwrites it. The reload then shows no marks, 2 and an empty longitude. Forward still shows the work, but only until that page is reloaded.

Any problem that was open before step 2 comes back as it was then, even if it's reached by its exercise's tab after Back. The logbook loses nothing.

### For the owner to decide

README.md allows each of these, but they could hurt a learner.

1. **A slip on one leg can be "Less likely" although it gives your very figures.** On chart 3, Passage, Navigator, put the waypoint on Kettle buoy, and sail 021 for 31, then 074 for 20. That's exactly what comes of reading the tide an hour late on leg 2. The debrief leads with "Variation left out on leg 2" and "Deviation left out", which are each 3 away. "Tidal hour one too late" is closed, since it also fits throughout, and is measured by those figures. This befell 619 of some 103,600 exact one-leg slips on 600 charts. Should the nearer of the two ways be the one that's named?
2. **Two slips together can be blamed on a third.** On chart 3, Heading, Mate, steer the true bearing with no correction at all, which is 121 for 52. The debrief offers "Variation applied backward" and "Deviation applied backward". On charts 1 and 2, the same mistake gets no name. Should leaving out both corrections be a slip, as applying both backward is?
3. **A thin drying patch can be hard to see, and has no ring.** On chart 88, Passage, Mate, the only obstacle is a sliver at 51°21.5′N 19°35.4′W. It lies under the rose's ticks and the dashed route, which seems to be in open water, but fails as "Route crosses the shore". It's 0.151 miles long, so it just misses a ring. Chart 381 has one at 51°23.1′N 19°31.2′W that's about a pixel wide. Should a ring go by a patch's width too?
4. **Closing the tab loses every plot, with no warning.** README.md lists this under Limits. Only the logbook and the last problem come back.

### What was tried

- **The released page, in Chromium:** odd headings, times, positions and chart numbers; pins at the chart's corners, and downwind of the buoy; passages of one to four legs, with up to 999 minutes on each; Add, Remove, Undo and Redo with figures typed between; double clicks; dragging the pin in five window sizes, zoomed and not; two tabs; a reload just after sailing; Back and Forward; a browser that refuses to save, which gets a notice; and the slow charts 5755 and 3390, which opened within three seconds.
- **All 20 problems on charts 1 to 600, natively:** some 28,600 right answers, most of them passages by random routes, and the working for each. Nothing panicked. A separate program agreed with every verdict on hazards, and with the heading and time of 37,000 legs below Navigator.
- **Some 237,000 wrong answers that were exactly a slip's figures,** on those charts. A slip that was made throughout always led. One that was made on one leg did too, except as above.
- **Not tried:** touch, and any other browser.

## 2027-01-08, at cd2d983

This looked where the review above didn't: touch, the keys, a long logbook, and charts beyond 600. One small bug was found. No answer was marked wrongly. The code hasn't changed since that review, so its bug and its questions stand.

### Bug: by touch, nearly closed dividers can't be opened by their blue leg

In Chromium with touch emulated, at 390 × 800 or 1180 × 820:
1. Open `?chart=72&exercise=estimate&level=navigator`, whose tide is 0.30 M to lay off.
2. Drag the blue leg until the dividers read 0.30 M, and carry them by the hinge to the middle of the chart.
3. Put a finger on the leg's blue collar, and drag it away from the needle.

**Right:** the needle stays, and the span grows, as it does with a mouse. README.md says to "open them by the blue leg", and the help says the same.

**Seen:** the span stays at 0.30 M, and the whole pair is carried off, so the needle leaves its point. Zooming in doesn't change that.

The middle of the collar does this at 0.45 M or less. At 0.20 M or less, so does all of the collar and of the blue ring. The tide is under half a mile in at least 11 of the first 200 Navigator estimates. With a mouse, the middle of the collar only does it at 0.15 M or less.

There are ways round it, which the page doesn't mention. A reload puts the instruments back. Pressing the bare paper just outside the blue leg opens them too, though at the phone's size that only worked when zoomed in.

### For the owner to decide

1. **A pinch that starts on a waypoint moves it, and doesn't zoom.** On chart 1, Passage, Crew, at 390 × 800, a small pinch with the first finger on the waypoint moved it by nearly a mile. Dragging isn't a step, so Undo won't put it back. The help says only "Scroll or pinch to zoom". Should a second finger cancel the drag, and zoom?
2. **The released page doesn't open from a file.** site/dist/index.html says "This page doesn't run from a file. Put it on a web server." Plain hosting of its files is enough, but SPEC.md says "with no server", and README.md doesn't mention it. Is that what was meant?

### What was tried

- **All 9,999 charts, as the page's JavaScript:** every chart and problem has its published fingerprint. The gate checks only some 200 that way.
- **All 9,999 charts, natively:** in each problem but the passages, every heading within tolerance at the shortest and longest time allowed, or 36 pins round the edge of the tolerance. All passed. The working for all 20 problems was made without a panic.
- **Emulated touch:** dragging the instruments, the pin and a waypoint; two fingers in either order; a double tap on Remove; and sailing an answer at seven sizes from 320 × 568 to 820 × 1180, where no control was covered.
- **Some 5,000 random steps, half by mouse and half by up to three fingers,** with keys, Undo, Remove and changes of problem in the middle of drags. Nothing crashed, no drag stuck, and reloads kept the plot.
- **Keys and marks:** shortcuts with nothing focused, after their button has gone or been disabled, and behind the help; and 150 pencil marks, all undone.
- **A logbook of 5,001 entries:** it loaded in under two seconds, and its three totals matched a separate count. A link opened the right problem after sorting and paging.
- **Hosting:** in a subfolder, over plain HTTP that the browser doesn't count as secure, and with all storage blocked, which gets a notice.
- **Not tried:** a real touch screen, a screen reader, and any other browser.
