// One set in full: both axles, its measurements and the bill. It can be printed.
import fields
import icons { Icon }
import unicode
import extra/data_table { column }
import extra/zoomable { Zoomable }
import widgets/dialog
import ./book { Job, Plate, PlateRefusal, longest_plate }
import ./cars { Position }
import ./cross_section { CrossSection }
import ./figures { clearance, kilograms, yen }
import ./fitment { Trial, required_load }
import ./garage
import ./geometry { mm, rolling_diameter }
import ./jobs
import ./measured { Measured }
import ./rejections { reason }
import ./search { Offer, OfferId }
import ./shelves
import ./stock { set_size }
import ./storage_warnings { StorageWarnings }
import ./limits { Limits }

// Either is looked up afresh, so that the sheet follows any change that another tab makes.
type Subject = offer(OfferId) | job(Job)

var opened: Subject? = none

pub fn open(id: OfferId) { @opened = :offer(id) }

pub fn open_job(job: Job) { @opened = :job(job) }

fn close() { @opened = none }

action release(job: Job) {
  skip if running

  if await jobs.release(job) { close() }
}

pub view JobSheet() {
  subject = @opened else return
  model = if subject is :job(job) { job.terms.model } else { garage.model }

  <dialog.Dialog class="job-sheet" aria-label="Job sheet" on.close={close()}>
    <header>
      <h2>"Job sheet: {model.title}"</h2>
      <button class="ghost icon" aria-label="Close" on.click={close()}>
        <Icon name={icons.x}/>
      </button>
    </header>
    match subject {
      :offer(id) => <ForOffer id={id}/>
      :job(seen) => <ForJob seen={seen}/>
    }
  </dialog.Dialog>
}

view ForOffer(id: OfferId) {
  <StorageWarnings/>
  if garage.offers.first_where(offer => offer.id() == id) is some(offer) {
    <Contents trial={offer.trial}><OfferControls offer={offer}/></Contents>
  } else {
    <p role="alert">
      "This set is no longer on offer, because the stock or the limits have changed."
    </p>
  }
}

view ForJob(seen: Job) {
  if shelves.stock.book.newest(seen) is some(job) {
    match job.state {
      :held => <ForHeldJob job={job}/>
      :fitted(fitting) => {
        <JobHeading job={job} limits={fitting.limits}/>
        <Contents trial={job.terms.trial(fitting.limits)}>
          <div class="controls for-job"><PrintButton/></div>
        </Contents>
      }
      :released => <p role="alert">"Job {job.number} has been released, so it has no sheet."</p>
    }
  } else {
    <p role="alert">"This job can't be shown, because its book has been lost or can't be read."</p>
  }
}

view ForHeldJob(job: Job) {
  trial = job.terms.trial(garage.limits)
  failures = trial.failures().map(check => "{reason(check)}.")

  <JobHeading job={job} limits={garage.limits}/>
  <StorageWarnings/>
  if not failures.is_empty() {
    <p class="alert danger failures" role="alert">
      "This set can't be fitted within the current limits. {failures.join(" ")}"
    </p>
  }
  <Contents trial={trial}>
    <div class="controls for-job">
      <PrintButton/>
      <button on.click={release(job)}>"Release this set"</button>
      <button class="primary" on.click={jobs.fit_held(job)}>"Fit this set"</button>
    </div>
  </Contents>
}

// It has the two limits that the table of clearances leaves out.
view JobHeading(job: Job, limits: Limits) {
  <dl class="heading">
    <div><Fact name="Job" text="{job.number}"/></div>
    <div><Fact name="Date" text="{job.date}"/></div>
    <div>
      <dt>"Plate"</dt>
      <dd>
        {if job.terms.plate.is_empty() { "—" } else { job.terms.plate }}
      </dd>
    </div>
    <div><Fact name="State" text={job.state.label()}/></div>
    <div><Fact name="Speedometer limit" text="±{limits.max_speed_change}%"/></div>
    <div><Fact name="Load reserve" text="{limits.load_reserve}%"/></div>
  </dl>
}

view PrintButton() {
  <button on.click={Window.print()}><Icon name={icons.printer}/>"Print"</button>
}

view Contents(trial: Trial, children: view()) {
  <div class="halves">
    for position in Position.all {
      <Zoomable label="{position.label} axle drawing">
        <CrossSection
          car={trial.car}
          position={position}
          assembly={trial.assembly()}
          limits={trial.limits}
        />
      </Zoomable>
    }
  </div>
  <div class="halves">
    <AxleTable trial={trial}/>
    <Facts trial={trial}/>
  </div>
  <Bill trial={trial}/>
  <footer>
    <small class="on-screen">
      "Drawn to scale. The original wheel is in blue, and the fender line is dotted."
    </small>
    <small class="on-paper">
      "Drawn to scale. The new wheel is solid and shaded, the original is dashed, and the fender line is dotted."
    </small>
    children()
  </footer>
}

type Choice = hold | fit

fn place(choice: Choice, offer: Offer, plate: Plate) {
  match choice {
    :hold => await jobs.hold(offer, plate)
    :fit => await jobs.sell(offer, plate)
  }
}

view OfferControls(offer: Offer) {
  var typed = ""
  var problem: Text? = none

  fn refuse(message: Str) {
    @problem = message
    Window.focus("plate")
  }

  action order(choice: Choice) {
    skip if running

    // A second press finds the sheet closed, and takes nothing.
    if @opened is none { return }
    plate = Plate.of(unicode.trim(@typed))
      else return refuse("A plate has {longest_plate} characters at most.")

    await place(choice, offer, plate) catch refusal {
      return refuse(match refusal {
        :missing => "Enter the car's plate to hold this set."
        :has_hold(number) =>
          "That plate already has a set held, as job {number}. Fit or release it under Jobs."
      })
    }

    close()
  }

  <div class="controls">
    if @problem is some(message) { <p class="alert danger" role="alert">{message}</p> }
    <label>
      "Plate"
      <input id="plate" autocomplete="off" value={edit @typed} on.input={@problem = none}/>
    </label>
    <PrintButton/>
    <button on.click={order(:hold)}>"Hold this set"</button>
    <button class="primary" on.click={order(:fit)}>"Fit this set"</button>
  </div>
}

data AxleRow { measure: Text, front: Text, rear: Text, limit: Text }
AxleRow is fields.Fields

fn axle_rows(trial: Trial) -> List<AxleRow> {
  (car, limits) = (trial.car, trial.limits)
  (front, rear) = (trial.assembly().room_at(car.front), trial.assembly().room_at(car.rear))

  [
    AxleRow {
      measure: "Projection",
      front: figures.projection(front.projection),
      rear: figures.projection(rear.projection),
      limit: figures.projection(limits.max_projection * mm),
    },
    AxleRow {
      measure: "Rim",
      front: figures.projection(front.rim_projection),
      rear: figures.projection(rear.rim_projection),
      limit: figures.projection(min(limits.max_projection, 0) * mm),
    },
    AxleRow {
      measure: "To strut",
      front: clearance(front.inner_clearance),
      rear: clearance(rear.inner_clearance),
      limit: clearance(limits.min_inner_clearance * mm),
    },
    AxleRow {
      measure: "To arch",
      front: clearance(front.arch_clearance),
      rear: clearance(rear.arch_clearance),
      limit: clearance(limits.min_arch_clearance * mm),
    },
  ]
}

view AxleTable(trial: Trial) {
  live columns = [
    column("measure", "Clearance", sortable: false),
    column("front", "Front", sortable: false, numeric: true),
    column("rear", "Rear", sortable: false, numeric: true),
    column("limit", "Limit", sortable: false, numeric: true),
  ]
  live table = data_table.table(axle_rows(trial), row => row.measure, @columns)

  <data_table.Table table={@table} label="Clearances" cards={false}>
    view cell(row, field) { <Measured text={@table.cell_text(row, field)}/> }
  </data_table.Table>
}

view Facts(trial: Trial) {
  (car, wheel, tire) = (trial.car, trial.wheel.part, trial.tire.part)
  (before, after) = (rolling_diameter(car.original.tire), rolling_diameter(tire))
  true_speed = 40.0 * F64(after) / F64(before)
  rings = if wheel.bore > car.hub_diameter {
    ", with rings for the {car.hub_diameter} mm hub"
  } else {
    ""
  }

  (rated, required) = (trial.rated_load(), required_load(car, trial.limits))
  change = figures.percent_change(trial.speed_change())

  <dl>
    <Fact name="Bolt pattern" text={wheel.bolts.label}/>
    <Fact name="Center bore" text="{wheel.bore} mm{rings}"/>
    <Fact name="Load rating" text="{kilograms(rated)}, and {kilograms(required)} is required"/>
    <Fact
      name="Diameter"
      text="{figures.diameter(after)}, and the original is {figures.diameter(before)}"
    />
    <Fact
      name="Speed change"
      text="{change}, so 40 km/h on the dial is {true_speed.to_fixed(1)} km/h"
    />
  </dl>
}

view Fact(name: Str, text: Str) {
  <dt>{name}</dt>
  <dd><Measured text={text}/></dd>
}

view Bill(trial: Trial) {
  (wheel, tire) = (trial.wheel, trial.tire)

  <ul class="bill">
    <BillLine item="{wheel.part.name} {wheel.part.marking()}" price={wheel.price}/>
    <BillLine item="{tire.part.name} {tire.part.marking()}" price={tire.price}/>
    <li class="total"><span>"Full set, including tax"</span>" "<b>{yen(trial.set_price())}</b></li>
  </ul>
}

view BillLine(item: Str, price: Int) {
  <li>
    <span>"{item} "<small>"{set_size} × {yen(price)}"</small></span>" "
    <b>{yen(set_size * price)}</b>
  </li>
}
