import widgets/shortcuts
import ../desk/work { Command }

pub view HelpPage(commands: [shortcuts.Command<Command>]) {
  <div class="topics">
    <section>
      <h3>"Parallel rules"</h3>
      <ul>
        <li>"Drag the body to slide them. They keep their angle."</li>
        <li>
          "Drag a brass end to turn them about the red ring. Drop it on a charted point to aim right at that."
        </li>
        <li>"Drag the pencil to draw from the ring, or click it to rule the whole line."</li>
      </ul>
    </section>
    <section>
      <h3>"Dividers"</h3>
      <ul>
        <li>"Drag the hinge or the red needle to carry them. They keep their span."</li>
        <li>"Drag the blue leg's collar to open or close them. The needle stays put."</li>
        <li>"Swing an arc to mark that distance all round the needle."</li>
      </ul>
    </section>
    <section>
      <h3>"The chart"</h3>
      <ul>
        <li>"Instruments settle on landmarks, buoys and the places where your lines cross."</li>
        <li>
          "Land, green drying shore and anything in a dotted line are hazards. Other water is safe."
        </li>
        <li>
          "A green ring goes round each drying patch that's under 0.15 miles wide, however long it is. Only the patch is a hazard."
        </li>
        <li>"Scroll or pinch to zoom, and drag the paper to pan."</li>
        <li>
          "A pinch can start anywhere. The second finger puts back whatever the first was dragging."
        </li>
        <li>
          "After a bearing, T is true, M is magnetic and C is by the steering compass. After a distance, M is nautical miles."
        </li>
      </ul>
    </section>
    <section>
      <h3>"Passages"</h3>
      <ul>
        <li>"Your route runs from Start, through each waypoint, to the buoy."</li>
        <li>
          "A passage fails if that route or the boat's track touches a hazard, however good your figures are."
        </li>
      </ul>
    </section>
    <section>
      <h3>"Navigator's tidal streams"</h3>
      <ul>
        <li>"High water is in UT. If your clock is on summer time, take an hour off it first."</li>
        <li>
          "A tidal hour runs from 30 minutes before its time to 30 after, and a boundary belongs to the later hour. The stream of the hour in which you leave holds for the whole problem."
        </li>
        <li>
          "The rate is as far from the neap rate to the spring rate as the day's range is from neaps to springs. Round it to the nearest tenth, with halves up."
        </li>
      </ul>
    </section>
    <section>
      <h3>"Navigator's deviation card"</h3>
      <ul>
        <li>
          "Enter it by the heading that you have: compass for an estimate, and magnetic for a heading to steer."
        </li>
        <li>
          "Interpolate between the rows on either side, through north too. Round to a whole degree, with halves away from zero."
        </li>
        <li>
          "The boat has the deviation of the heading that she's steering, so rounding may leave a right heading 1° out."
        </li>
      </ul>
    </section>
    <section>
      <h3>"The likeliest slip"</h3>
      <ul>
        <li>
          "Of the slips that fit a wrong answer, the one whose own figures come nearest to yours is shown first. If several tie, they all lead."
        </li>
        <li>
          "For headings and times, the gap is degrees the short way round, plus minutes, added up over the legs. For a position, it's the distance from your pin, to the nearest hundredth of a mile."
        </li>
        <li>"The rest follow, nearest first. Open one for its lesson and figures."</li>
      </ul>
    </section>
    <section>
      <h3>"Cautions"</h3>
      <ul>
        <li>
          "In any exercise, an answer that comes of a slip can still be close enough to pass."
        </li>
        <li>
          "A pass comes with a caution if your figures are within tolerance of a classic slip's, and nearer to those than to the right ones. The gap is the one that chooses the likeliest slip, and a tie gives none."
        </li>
        <li>"Cautions are listed nearest first. Your answer is still logged as a plain pass."</li>
      </ul>
    </section>
    <section>
      <h3>"Undo and Redo"</h3>
      <ul>
        <li>
          "A step is a pencil mark, rubbing out, or adding or removing a waypoint. Typing and dragging aren't steps."
        </li>
        <li>
          "Undoing Add or Remove restores the figures of the legs that it changed, and leaves the other legs as they are now. Redo brings back what Undo replaced."
        </li>
      </ul>
    </section>
    <section>
      <h3>"Your work"</h3>
      <ul>
        <li>
          "Each problem keeps your latest pencil work and answer through a reload, Back or Forward, until the tab is closed."
        </li>
        <li>
          "Any of those may put the instruments back, close a debrief and forget what Undo could take back."
        </li>
      </ul>
    </section>
    <section>
      <h3>"Keys"</h3>
      <p>
        "Tab to any handle, and move it with the arrows. A zoomed chart pans to show it. Shift takes ten steps. Escape drops a drag."
      </p>
      <shortcuts.Sheet commands={commands}/>
    </section>
  </div>
}
