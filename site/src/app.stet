import ./chart/sheet { height, margin, width }
import ./chart/survey
import ./views/printed_chart { PrintedChart }

view Page() {
  <main>
    <svg class="chart" viewBox="{-margin} {-margin} {width + 2.0 * margin} {height + 2.0 * margin}">
      <PrintedChart printed={survey.invent(1)}/>
    </svg>
  </main>
}
