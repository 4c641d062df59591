// The list of every set that fits.
import fields
import icons { Icon }
import extra/data_table { DataTable, column }
import ./current_sheet
import ./figures
import ./garage
import ./geometry { Length, rolling_diameter }
import ./pin_button { PinButton }
import ./search { Offer, OfferId }

data Row {
  id: OfferId,
  title: Text,
  wheel: Text,
  wheel_name: Text,
  wheel_spellings: Text,
  tire: Text,
  tire_name: Text,
  rim: Text,
  diameter: Length,
  speed_change: Int,
  projection: Length,
  inner_clearance: Length,
  arch_clearance: Length,
  load: Int,
  price: Int,
}

Row is fields.Fields

fn row_for(offer: Offer) -> Row {
  trial = offer.trial
  (wheel, tire, room) = (trial.wheel.part, trial.tire.part, trial.room())

  Row {
    id: offer.id(),
    title: offer.title(),
    wheel: wheel.marking(),
    wheel_name: wheel.name,
    wheel_spellings: wheel.spellings(),
    tire: tire.marking(),
    tire_name: tire.name,
    rim: "{wheel.diameter} inch",
    diameter: rolling_diameter(tire),
    speed_change: trial.speed_change(),
    projection: room.projection,
    inner_clearance: room.inner_clearance,
    arch_clearance: room.arch_clearance,
    load: trial.rated_load(),
    price: trial.set_price(),
  }
}

// The search leaves out the measurements, so that typing "17" finds a size and not a clearance.
fn columns() -> List<data_table.Column> {
  [
    column("wheel", "Wheel", also_shows: ["wheel_name", "wheel_spellings"]),
    column("tire", "Tire", also_shows: ["tire_name"]),
    column("price", "Set of four", searchable: false),
    column("rim", "Rim size", filter: true, hidden: true),
    column("diameter", "Diameter", searchable: false),
    column("speed_change", "Speed change", searchable: false),
    column("projection", "Projection", searchable: false),
    column("inner_clearance", "To strut", searchable: false),
    column("arch_clearance", "To arch", searchable: false),
    column("load", "Load rating", searchable: false),
    data_table.actions_column("Actions", width: 88),
  ]
}

pub view OfferTable() {
  live rows = garage.offers.map(row_for)
  live table =
    data_table.table(@rows, row => "{row.id.wheel}-{row.id.tire}", columns(), default_sort: "price")

  <section class="panel offers" aria-label="Sets that fit">
    <hgroup>
      <h2>"{@rows.size.with_noun("set fits", "sets fit")} the {garage.model.title}"</h2>
      <p>
        "Each clearance is the tighter of the front and rear axles. Pin up to three sets to draw them above."
      </p>
    </hgroup>
    <DataTable table={@table} label="Sets that fit">
      view cell(row, field) { <Cell row={row} field={field}/> }
    </DataTable>
  </section>
}

fn is_finalist(id: OfferId) -> Bool { garage.shortlist.any(offer => offer.id() == id) }

view Cell(row: Row, field: Str) {
  match field {
    "wheel" => <span class="part"><b>{row.wheel}</b>" "<small>{row.wheel_name}</small></span>
    "tire" => <span class="part"><b>{row.tire}</b>" "<small>{row.tire_name}</small></span>
    "rim" => "{row.rim}"
    "diameter" => "{figures.diameter(row.diameter)}"
    "speed_change" => "{figures.percent_change(row.speed_change)}"
    "projection" => "{figures.projection(row.projection)}"
    "inner_clearance" => "{figures.clearance(row.inner_clearance)}"
    "arch_clearance" => "{figures.clearance(row.arch_clearance)}"
    "load" => "{figures.kilograms(row.load)}"
    "price" => <b class.finalist={is_finalist(row.id)}>{figures.yen(row.price)}</b>
    else => <Actions row={row}/>
  }
}

view Actions(row: Row) {
  <span class="actions">
    <PinButton id={row.id} title={row.title}/>
    <button
      class="ghost icon small"
      aria-label="Job sheet for {row.title}"
      data-tip="Job sheet"
      on.click={current_sheet.open_offer(row.id)}
    >
      <Icon name={icons.file_text}/>
    </button>
  </span>
}
