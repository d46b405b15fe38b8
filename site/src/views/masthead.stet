// The bar along the top, where the chart and the level are chosen.
import icons { Icon }
import ../chart/chart { ChartNumber, chart_count }
import ../rules/syllabus { Assignment, Level }

fn any_chart_but(current: ChartNumber) -> ChartNumber {
  (current + Random.below(chart_count - 1)) % chart_count + 1
}

pub view Masthead(assignment: Assignment, on.choose: Assignment, children: view()) {
  <header class="masthead dark">
    <h1><Icon name={icons.compass}/>"Coastal Chart Table"</h1>
    <div class="choices">
      <label>
        "Chart"
        <input
          inputmode="numeric"
          value={assignment.chart}
          on.change={on.choose(Assignment { ..assignment, chart: value })}
        />
      </label>
      <button
        on.click={on.choose(Assignment { ..assignment, chart: any_chart_but(assignment.chart) })}
      >
        <Icon name={icons.shuffle}/>"New coast"
      </button>
      <select
        aria-label="Level"
        value={assignment.level}
        on.change={on.choose(Assignment { ..assignment, level: value })}
      >
        for level in Level.all {
          <option value={level.name}>"{level.label}: {level.adds}"</option>
        }
      </select>
    </div>
    children()
  </header>
}
