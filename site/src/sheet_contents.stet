// What a job sheet prints: both axles, the set's measurements and the bill.
import fields
import extra/data_table { column }
import extra/zoomable { Zoomable }
import ./book { Job }
import ./cars { Position }
import ./cross_section { CrossSection }
import ./figures { clearance, kilograms, yen }
import ./fitment { Trial, required_load }
import ./geometry { mm, rolling_diameter }
import ./limits { Limits }
import ./measured { Measured }
import ./stock { set_size }

// It has the two limits that the table of clearances leaves out.
pub view JobHeading(job: Job, limits: Limits) {
  <dl class="heading">
    <div><Fact name="Job" text="{job.number}"/></div>
    <div><Fact name="Date" text="{job.date}"/></div>
    <div>
      <dt>"Plate"</dt>
      <dd>
        {if job.terms.plate.is_empty() { "—" } else { job.terms.plate }}
      </dd>
    </div>
    <div><Fact name="State" text={job.state.label()}/></div>
    <div><Fact name="Speedometer limit" text="±{limits.max_speed_change}%"/></div>
    <div><Fact name="Load reserve" text="{limits.load_reserve}%"/></div>
  </dl>
}

// The children go at the foot, below the caption.
pub view Contents(trial: Trial, children: view()) {
  <div class="halves">
    for position in Position.all {
      <Zoomable label="{position.label} axle drawing">
        <CrossSection
          car={trial.car}
          position={position}
          assembly={trial.assembly()}
          limits={trial.limits}
        />
      </Zoomable>
    }
  </div>
  <div class="halves">
    <AxleTable trial={trial}/>
    <Facts trial={trial}/>
  </div>
  <Bill trial={trial}/>
  <footer>
    <small class="on-screen">
      "Drawn to scale. The original wheel is in blue, and the fender line is dotted."
    </small>
    <small class="on-paper">
      "Drawn to scale. The new wheel is solid and shaded, the original is dashed, and the fender line is dotted."
    </small>
    children()
  </footer>
}

data AxleRow { measure: Text, front: Text, rear: Text, limit: Text }
AxleRow is fields.Fields

fn axle_rows(trial: Trial) -> List<AxleRow> {
  (car, limits) = (trial.car, trial.limits)
  (front, rear) = (trial.assembly().room_at(car.front), trial.assembly().room_at(car.rear))

  [
    AxleRow {
      measure: "Projection",
      front: figures.projection(front.projection),
      rear: figures.projection(rear.projection),
      limit: figures.projection(limits.max_projection * mm),
    },
    AxleRow {
      measure: "Rim",
      front: figures.projection(front.rim_projection),
      rear: figures.projection(rear.rim_projection),
      limit: figures.projection(min(limits.max_projection, 0) * mm),
    },
    AxleRow {
      measure: "To strut",
      front: clearance(front.inner_clearance),
      rear: clearance(rear.inner_clearance),
      limit: clearance(limits.min_inner_clearance * mm),
    },
    AxleRow {
      measure: "To arch",
      front: clearance(front.arch_clearance),
      rear: clearance(rear.arch_clearance),
      limit: clearance(limits.min_arch_clearance * mm),
    },
  ]
}

view AxleTable(trial: Trial) {
  live columns = [
    column("measure", "Clearance", sortable: false),
    column("front", "Front", sortable: false, numeric: true),
    column("rear", "Rear", sortable: false, numeric: true),
    column("limit", "Limit", sortable: false, numeric: true),
  ]
  live table = data_table.table(axle_rows(trial), row => row.measure, @columns)

  <data_table.Table table={@table} label="Clearances" cards={false}>
    view cell(row, field) { <Measured text={@table.cell_text(row, field)}/> }
  </data_table.Table>
}

view Facts(trial: Trial) {
  (car, wheel, tire) = (trial.car, trial.wheel.part, trial.tire.part)
  (before, after) = (rolling_diameter(car.original.tire), rolling_diameter(tire))
  true_speed = 40.0 * F64(after) / F64(before)
  rings = if wheel.bore > car.hub_diameter {
    ", with rings for the {car.hub_diameter} mm hub"
  } else {
    ""
  }

  (rated, required) = (trial.rated_load(), required_load(car, trial.limits))
  change = figures.percent_change(trial.speed_change())

  <dl>
    <Fact name="Bolt pattern" text={wheel.bolts.label}/>
    <Fact name="Center bore" text="{wheel.bore} mm{rings}"/>
    <Fact name="Load rating" text="{kilograms(rated)}, and {kilograms(required)} is required"/>
    <Fact
      name="Diameter"
      text="{figures.diameter(after)}, and the original is {figures.diameter(before)}"
    />
    <Fact
      name="Speed change"
      text="{change}, so 40 km/h on the dial is {true_speed.to_fixed(1)} km/h"
    />
  </dl>
}

view Fact(name: Str, text: Str) {
  <dt>{name}</dt>
  <dd><Measured text={text}/></dd>
}

view Bill(trial: Trial) {
  (wheel, tire) = (trial.wheel, trial.tire)

  <ul class="bill">
    <BillLine item={wheel.part.title()} price={wheel.price}/>
    <BillLine item={tire.part.title()} price={tire.price}/>
    <li class="total"><span>"Full set, including tax"</span>" "<b>{yen(trial.set_price())}</b></li>
  </ul>
}

view BillLine(item: Str, price: Int) {
  <li>
    <span>"{item} "<small>"{set_size} × {yen(price)}"</small></span>" "
    <b>{yen(set_size * price)}</b>
  </li>
}
