// The row of drawings: the wheels that the car arrived on, and then the finalists.
import ./cars { Position }
import ./cross_section { CrossSection }
import ./current_sheet
import ./figures
import ./finalists
import ./fitment { tightest_room }
import ./garage
import ./geometry { Assembly, rolling_diameter }
import ./pin_button { PinButton }
import ./ruled_out { NothingFits }
import ./search { Offer }

var position = Position.front

pub view Bench() {
  <section class="bench" aria-label="Finalists">
    <header>
      <h2>"Finalists"</h2>
      <p class="legend">
        <span class="original">"Original wheel: {size_of(garage.car.original)}"</span>
        <span class="plumb">"Fender line"</span>
      </p>
      <div class="segmented" role="group" aria-label="Axle to draw">
        for choice in Position.all {
          <button aria-pressed={choice == @position} on.click={@position = choice}>
            "{choice.label} axle"
          </button>
        }
      </div>
    </header>
    <div class="cards">
      <ArrivalCard/>
      if garage.offers.is_empty() { <NothingFits/> }
      for offer in garage.shortlist key offer.id() { <FinalistCard offer={offer}/> }
    </div>
  </section>
}

fn size_of(assembly: Assembly) -> Text { "{assembly.wheel.marking()}, {assembly.tire.marking()}" }

view ArrivalCard() {
  arrived_on = garage.car.arrived_on
  projection = tightest_room(garage.car, arrived_on).projection

  <article class="arrival" aria-label="As it arrived">
    <header><h3>"As it arrived"</h3></header>
    <CrossSection
      car={garage.car}
      position={@position}
      assembly={arrived_on}
      limits={garage.limits}
    />
    <div class="details">
      <div class="parts">
        <span class="part">
          <b>{arrived_on.wheel.marking()}</b>" "<small>"Customer's wheel"</small>
        </span>
        <span class="part">
          <b>{arrived_on.tire.marking()}</b>" "<small>"Customer's tire"</small>
        </span>
      </div>
      <p class="verdict">
        <span class="stamp" aria-hidden="true">"FAIL"</span>
        "At the worse axle, these stand {figures.projection(projection)} the bodywork."
      </p>
    </div>
  </article>
}

view FinalistCard(offer: Offer) {
  trial = offer.trial
  (wheel, tire) = (trial.wheel.part, trial.tire.part)

  <article class="finalist-card" aria-label={offer.title()}>
    <header class="dark">
      <h3>{heading_for(offer)}</h3>
      <PinButton id={offer.id()} title="finalist {offer.title()}"/>
    </header>
    <CrossSection
      car={trial.car}
      position={@position}
      assembly={trial.assembly()}
      limits={trial.limits}
    />
    <div class="details">
      <div class="parts">
        <span class="part"><b>{wheel.marking()}</b>" "<small>{wheel.name}</small></span>
        <span class="part"><b>{tire.marking()}</b>" "<small>{tire.name}</small></span>
      </div>
      <dl>
        <div><dt>"Diameter"</dt><dd>{figures.diameter(rolling_diameter(tire))}</dd></div>
        <div><dt>"Speed change"</dt><dd>{figures.percent_change(trial.speed_change())}</dd></div>
        <div><dt>"Load rating"</dt><dd>{figures.kilograms(trial.rated_load())}</dd></div>
      </dl>
      <footer>
        <p class="price">
          <b>{figures.yen(trial.set_price())}</b>" "<small>"for a set of four"</small>
        </p>
        <button
          aria-label="Job sheet for finalist {offer.title()}"
          on.click={current_sheet.open_offer(offer.id())}
        >
          "Job sheet"
        </button>
      </footer>
    </div>
  </article>
}

fn heading_for(offer: Offer) -> Text {
  if garage.pins.has(offer.id()) { return "Your pick" }
  merit = finalists.merits_of(offer, garage.offers).first() else return "Also fits"
  merit.label
}
