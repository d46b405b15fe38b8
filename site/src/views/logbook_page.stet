import fields
import extra/data_table
import ../rules/logbook { Entry, Retrieval }
import ../rules/syllabus { Assignment }

data Row { number: Int, chart: Int, exercise: Text, outcome: Text, slips: Text }
Row is fields.Fields

fn row_of(index: Int, entry: Entry) -> Row {
  Row {
    number: index + 1,
    chart: entry.assignment.chart,
    exercise: "{entry.assignment.exercise.label}, {entry.assignment.level.name}",
    outcome: entry.headline,
    slips: entry.slips.map(it => it.title).join(", or "),
  }
}

pub view LogbookPage(entries: List<Entry>, retrieval: Retrieval, on.choose: Assignment) {
  live tally = logbook.tally(entries)
  live habits = logbook.habits(entries)

  match retrieval {
    :pending => <p class="empty">"Reading your logbook…"</p>
    :refused => <p class="alert warning">
      "The browser refused to read your logbook, so earlier entries can't be shown."
    </p>
    :finished(0) => if entries.is_empty() {
      <p class="empty">"Nothing is logged yet. Sail an answer, and it will be written up here."</p>
    }
    :finished(1) => <p class="alert warning">
      "1 entry couldn't be read. It's still stored, but isn't shown or counted."
    </p>
    :finished(count) => <p class="alert warning">
      "{count} entries couldn't be read. They're still stored, but aren't shown or counted."
    </p>
  }
  if not entries.is_empty() {
    <dl class="stats">
      <div><dt>"Problems tried"</dt><dd>"{@tally.tried}"</dd></div>
      <div><dt>"Passed"</dt><dd>"{@tally.passed}"</dd></div>
      <div><dt>"Passed first time"</dt><dd>"{@tally.passed_first_time}"</dd></div>
    </dl>
    if not @habits.is_empty() {
      <h3>"Watch for these in the exam"</h3>
      <ul class="habits">
        for habit in @habits {
          <li>"{habit.made.title} fitted your answers to {habit.problems} problems."</li>
        }
      </ul>
    }
    <Entries entries={entries.sorted_by(it => it.sailed_at)} on.choose={on.choose(value)}/>
  }
}

view Entries(entries: List<Entry>, on.choose: Assignment) {
  live columns = [
    data_table.column("number", "Entry", width: 80),
    data_table.column("chart", "Chart", width: 100),
    data_table.column("exercise", "Exercise"),
    data_table.column("outcome", "Outcome"),
    data_table.column("slips", "Possible slip"),
  ]
  live rows = List.filled_by(entries.size, i => row_of(i, entries[i]))
  live listed = data_table.table(@rows, row => "{row.number}", @columns, default_sort: "-number")

  <data_table.Table table={@listed} label="Entries">
    view cell(row, field) {
      if field == "chart" {
        <button class="link" on.click={on.choose(entries[row.number - 1].assignment)}>
          "Chart {row.chart}"
        </button>
      } else {
        "{@listed.cell_text(row, field)}"
      }
    }
  </data_table.Table>
  if @listed.page_count > 1 { <data_table.Footer table={@listed}/> }
}
