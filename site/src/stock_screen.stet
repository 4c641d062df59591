// The shelves, where counts and prices are corrected.
import fields
import icons { Icon }
import extra/data_table { DataTable, column }
import ./figures { kilograms }
import ./fitment { Trial }
import ./garage
import ./lines
import ./new_line { NewLineDialog }
import ./number_field { NumberField }
import ./parts { Tire, Wheel }
import ./rejections
import ./restore
import ./shelves
import ./steady_rows { steady_rows }
import ./stock { Count, Kind, Line, Price }

data Row {
  id: Int,
  title: Text,
  size: Text,
  name: Text,
  mounting: Text,
  // These are searched, but not shown.
  spellings: Text = "",
  load: Int,
  count: Count,
  held: Count,
  price: Price,
  outcome: rejections.Outcome,
}

Row is fields.Fields

fn wheel_row(line: Line<Wheel>, trials: [Trial]) -> Row {
  wheel = line.part

  Row {
    id: line.id,
    title: wheel.title(),
    size: wheel.marking(),
    name: wheel.name,
    mounting: "{wheel.bolts.label}, {wheel.bore} mm bore",
    spellings: "{wheel.spellings()} {wheel.bolts.label.replace("×", "x")}",
    load: wheel.max_load,
    count: line.count,
    held: line.held,
    price: line.price,
    outcome: rejections.outcome(trials.filter(trial => trial.wheel.id == line.id)),
  }
}

fn tire_row(line: Line<Tire>, trials: [Trial]) -> Row {
  tire = line.part

  Row {
    id: line.id,
    title: tire.title(),
    size: tire.marking(),
    name: tire.name,
    mounting: "{tire.narrowest_rim}J to {tire.widest_rim}J rims",
    load: tire.max_load(),
    count: line.count,
    held: line.held,
    price: line.price,
    outcome: rejections.outcome(trials.filter(trial => trial.tire.id == line.id)),
  }
}

pub view StockScreen(kind: Kind) {
  var is_adding = false
  live rows = match kind {
    :wheel => shelves.stock.wheels.lines.map(line => wheel_row(line, garage.trials))
    :tire => shelves.stock.tires.lines.map(line => tire_row(line, garage.trials))
  }

  live columns = [
    column("size", "Size", also_shows: ["name", "spellings"]),
    column("mounting", "Mounting"),
    column("outcome.sets", "For the {garage.model.title}", also_shows: ["outcome.words"]),
    column("load", "Load rating", searchable: false),
    column("count", "In stock", searchable: false),
    column("held", "Held", searchable: false),
    column("price", "Yen each", searchable: false),
    data_table.actions_column("Actions"),
  ]
  live steady = steady_rows(@rows, row => row.id)
  live table = data_table.table(
    @steady.for_table,
    row => "{row.id}",
    @columns,
    default_sort: "size",
    on.query: @steady.follow(value),
  )

  task sort_for_car {
    restart on garage.model

    @steady.sort_afresh()
  }

  <section class="panel stock" aria-label={kind.plural}>
    <hgroup>
      <h2>"{kind.plural} in stock"</h2>
      <p>
        "Each line shows how many sets it's in, or what stopped its best pairing. Prices include tax, and changes are saved in this browser."
      </p>
    </hgroup>
    <DataTable table={@table} label={kind.plural} empty="This shelf is empty.">
      view cell(row, field) {
        <Cell kind={kind} row={@steady.newest_of(row)} field={field}/>
      }
      view buttons() {
        <button class="ghost" on.click={restore.ask_to_restore()}>"Restore sample stock"</button>
        <button class="primary" on.click={@is_adding = true}>
          <Icon name={icons.plus}/>"Add a {kind.name}"
        </button>
      }
    </DataTable>
    if @is_adding {
      <NewLineDialog kind={kind} on.close={@is_adding = false}/>
    }
  </section>
}

view Cell(kind: Kind, row: Row, field: Str) {
  match field {
    "size" => <span class="part"><b>{row.size}</b>" "<small>{row.name}</small></span>
    "mounting" => "{row.mounting}"
    "outcome.sets" => <span class="outcome">
      <span class.badge={row.outcome.sets > 0} class.success={row.outcome.sets > 0}>
        {row.outcome.words}
      </span>
    </span>
    "load" => "{kilograms(row.load)}"
    "count" => <NumberField
      label="Count of {row.title}"
      class="count"
      class.short={row.count < stock.set_size}
      scale={:count}
      steps={row.count}
      on.enter={lines.set_count(kind, row.id, row.title, value)}
    />
    "held" => <span class="held" class.muted={row.held == 0}>"{row.held}"</span>
    "price" => <input
      inputmode="numeric"
      aria-label="Price of {row.title}"
      value={row.price}
      on.change={lines.set_price(kind, row.id, row.title, value)}
    />
    else => <button
      class="ghost icon small"
      aria-label="Remove {row.title}"
      data-tip="Remove"
      on.click={lines.remove(kind, row.id, row.title)}
    >
      <Icon name={icons.trash_2}/>
    </button>
  }
}
