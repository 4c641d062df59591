// The book of jobs, newest first.
import fields
import icons { Icon }
import time { Date }
import extra/data_table { column }
import ./book { Job, State, plate_key }
import ./current_sheet
import ./figures { yen }
import ./jobs
import ./shelves
import ./steady_rows { steady_rows }

// What the table sorts and searches by. The state is in words, since it's sorted as it reads.
data Row {
  number: Int,
  date: Date,
  plate: Text,
  plate_key: Text,
  model: Text,
  wheel: Text,
  tire: Text,
  total: Int,
  state: Text,
}

Row is fields.Fields

fn row_for(job: Job) -> Row {
  Row {
    number: job.number,
    date: job.date,
    plate: job.terms.plate,
    plate_key: plate_key(job.terms.plate),
    model: job.terms.model.title,
    wheel: job.terms.wheel.part.title(),
    tire: job.terms.tire.part.title(),
    total: job.terms.total(),
    state: job.state.label(),
  }
}

fn columns() -> List<data_table.Column> {
  [
    column("number", "Job"),
    column("date", "Date"),
    column("plate", "Plate"),
    column("model", "Model"),
    column("wheel", "Set"),
    column("total", "Total"),
    column("state", "State", cell_class: "card-top"),
    data_table.actions_column("Actions", width: 112),
  ]
}

pub view JobsScreen() {
  var search = ""

  // The table's own search goes word by word and ignores accents, which isn't how plates compare.
  live wanted = plate_key(@search)
  live rows = shelves.stock.book.jobs.map(row_for)
  live steady = steady_rows(@rows, row => row.number)
  live found = @steady.for_table.filter(row => @steady.newest_of(row).plate_key.contains(@wanted))
  live table = data_table.table(
    @found,
    row => "{row.number}",
    columns(),
    default_sort: "-number",
    on.query: @steady.follow(value),
  )

  live why_empty = if shelves.is_unreadable {
    "The jobs are saved with the stock, so they can't be listed."
  } else if @rows.is_empty() {
    "There are no jobs yet. Hold or fit a set from its job sheet in the Finder."
  } else {
    "No job has that in its plate."
  }

  <section class="panel jobs" aria-label="Book of jobs">
    <hgroup>
      <h2>"Book of jobs"</h2>
      <p>"Every set that's been held or fitted, dated by its last change of state."</p>
    </hgroup>
    <input
      type="search"
      aria-label="Search by plate"
      placeholder="Search by plate"
      value={edit @search}
      on.input={@table.show(@table.shown_query.with_page(1))}
    />
    <data_table.Table table={@table} label="List of jobs" empty={@why_empty}>
      view cell(row, field) { <Cell row={@steady.newest_of(row)} field={field}/> }
    </data_table.Table>
    <data_table.Footer table={@table}/>
  </section>
}

view Cell(row: Row, field: Str) {
  match field {
    "number" => <b>"{row.number}"</b>
    "date" => "{row.date}"
    "plate" => <span class="plate">
      {if row.plate.is_empty() { "—" } else { row.plate }}
    </span>
    "model" => "{row.model}"
    "wheel" => <span class="part"><span>{row.wheel}</span>" "<small>{row.tire}</small></span>
    "total" => "{yen(row.total)}"
    "state" => if job_in(row) is some(job) { <Badge state={job.state}/> }
    else => if job_in(row) is some(job) { <Actions job={job}/> }
  }
}

fn job_in(row: Row) -> Job? { shelves.stock.book.jobs.get(row.number - 1) }

view Badge(state: State) {
  <span class="badge" class.warning={state is :held} class.success={state is :fitted(_)}>
    {state.label()}
  </span>
}

view Actions(job: Job) {
  if job.state is not :released {
    <button
      class="ghost icon small"
      aria-label="Open job {job.number}"
      data-tip="Job sheet"
      on.click={current_sheet.open_job(job)}
    >
      <Icon name={icons.file_text}/>
    </button>
  } else if not plate_key(job.terms.plate).is_empty() {
    <button class="small" aria-label="Hold again, job {job.number}" on.click={jobs.hold_again(job)}>
      "Hold again"
    </button>
  }
}
