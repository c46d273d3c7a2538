// The list of runs that go wrong, each with its delays.
import fields

import extra/data_table { Query }
import extra/data_table/pagination { Pagination }
import ../folding
import ../marks { RequestDot }
import ../rules/batch { Trial }
import ../rules/findings { Problem }
import ../rules/shares
import ../state/document
import ../state/runs
import ../state/trials
import ../words

// `misses` is the exact share, to sort by. It's none if the run has no taps.
data Row { number: Int, misses: F64? }
pub Row is fields.Fields

fn row_for(trial: Trial, only: Problem?) -> Row? {
  if trial.findings.is_empty() or (only is some(problem) and not trial.has(problem)) { return none }
  Row {
    number: trial.number,
    misses: shares.of_trial(trial).map(it => F64(it.part) / F64(it.whole)),
  }
}

// A heading's first click would put the best runs first, but it's the worst that are wanted.
fn worst_first(query: Query) -> Query {
  if query.sort == "misses" { Query { ..query, sort: "-misses" } } else { query }
}

pub view Failures(only: Problem?) {
  var query = Query {}
  live rows = trials.all.filter_map(trial => row_for(trial, only))
  live columns = [
    data_table.column("number", "Run", width: 64),
    data_table.column("story", "Problems, and delays in ms", cell_class: "wrap", has_data: false),
    data_table.column("misses", "Misses", width: 72),
  ]
  live table = data_table.table(
    @rows,
    row => "{row.number}",
    @columns,
    @query,
    on.query: @query = worst_first(value),
  )

  <data_table.Table table={@table} label="Runs that go wrong" cards={false} class="failures">
    view cell(row, field) {
      trial = trials.all[row.number - 1]
      if field == "number" {
        <button
          class="link row-link"
          aria-label="Replay run {row.number}"
          aria-current={trial.delays == runs.own.delays}
          on.click={trials.replay(trial)}
        >
          "▸ {row.number}"
        </button>
      } else if field == "misses" {
        <span class="share">
          if shares.of_trial(trial) is some(share) { {words.share(share)} } else { "no taps" }
        </span>
      } else {
        <div class="story"><Story trial={trial}/></div>
      }
    }
  </data_table.Table>
  if @table.page_count > 1 {
    <Pagination
      class="pages"
      page={@table.page_number}
      page_count={@table.page_count}
      on.change={@table.show(@table.shown_query.with_page(value))}
    />
  }
}

view Story(trial: Trial) {
  var is_unfolded = false

  for i, found in folding.shown(trial.findings, @is_unfolded) key i {
    <div class="finding" class.shift={found.problem.is_shift()}>
      {words.finding(document.committed, found)}
    </div>
  }
  <folding.Unfold findings={trial.findings} is_unfolded={edit @is_unfolded}/>
  <div class="delays">
    for i, request in document.committed.requests {
      <span>
        <RequestDot request={request.id}/>"{request.name}: "<b>{trial.delays[i].with_commas()}</b>
      </span>
    }
  </div>
}
