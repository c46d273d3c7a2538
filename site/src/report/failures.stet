// The list of runs that go wrong, each with its delays.
import fields

import extra/data_table
import extra/data_table/pagination { Pagination }
import ../marks { RequestDot }
import ../rules/batch { Trial }
import ../rules/findings { Problem }
import ../state/document
import ../state/runs
import ../state/trials
import ../words

data Row { number: Int }
pub Row is fields.Fields

pub view Failures(only: Problem?) {
  live listed =
    trials.failing.filter(trial => if only is some(problem) { trial.has(problem) } else { true })
  live rows = @listed.map(trial => Row { number: trial.number })
  live columns = [
    data_table.column("number", "Run", width: 64),
    data_table.column("story", "Problems, and delays in ms", cell_class: "wrap", has_data: false),
  ]
  live table = data_table.table(@rows, row => "{row.number}", @columns)

  <data_table.Table table={@table} label="Runs that go wrong" cards={false} class="failures">
    view cell(row, field) {
      trial = trials.all[row.number - 1]
      if field == "number" {
        <button
          class="link row-link"
          aria-label="Replay run {row.number}"
          aria-current={trial.delays == runs.own.delays}
          on.click={trials.replay(trial)}
        >
          "▸ {row.number}"
        </button>
      } else {
        <Story trial={trial}/>
      }
    }
  </data_table.Table>
  if @table.page_count > 1 {
    <Pagination
      class="pages"
      page={@table.page_number}
      page_count={@table.page_count}
      on.change={@table.show(@table.shown_query.with_page(value))}
    />
  }
}

view Story(trial: Trial) {
  for i, found in trial.findings key i {
    <div class="finding" class.shift={found.problem.is_shift()}>
      {words.finding(document.saved, found)}
    </div>
  }
  <div class="delays">
    for i, request in document.saved.requests {
      <span>
        <RequestDot request={request.id}/>"{request.name}: "<b>{trial.delays[i].with_commas()}</b>
      </span>
    }
  </div>
}
