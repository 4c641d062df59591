// The row of drawings: the wheels that the car arrived on, and then the finalists.
import ./cars { Position }
import ./cross_section { CrossSection }
import ./figures
import ./fitment { tightest_room }
import ./garage
import ./geometry { Assembly }

var position = Position.front

pub view Bench() {
  <section class="bench" aria-label="Finalists">
    <header>
      <h2>"Finalists"</h2>
      <p class="legend">
        <span class="original">"Original wheel: {size_of(garage.car.original)}"</span>
        <span class="plumb">"Fender line"</span>
      </p>
      <div class="segmented" role="group" aria-label="Axle to draw">
        for choice in Position.all {
          <button aria-pressed={choice == @position} on.click={@position = choice}>
            "{choice.label} axle"
          </button>
        }
      </div>
    </header>
    <div class="cards">
      <ArrivalCard/>
    </div>
  </section>
}

fn size_of(assembly: Assembly) -> Text { "{assembly.wheel.marking()}, {assembly.tire.marking()}" }

view ArrivalCard() {
  arrived_on = garage.car.arrived_on
  projection = tightest_room(garage.car, arrived_on).projection

  <article class="arrival" aria-label="As it arrived">
    <h3>"As it arrived"</h3>
    <CrossSection
      car={garage.car}
      position={@position}
      assembly={arrived_on}
      limits={garage.limits}
    />
    <div class="details">
      <div class="parts">
        <span class="part">
          <b>{arrived_on.wheel.marking()}</b>" "<small>"Customer's wheel"</small>
        </span>
        <span class="part">
          <b>{arrived_on.tire.marking()}</b>" "<small>"Customer's tire"</small>
        </span>
      </div>
      <p class="verdict">
        <span class="stamp" aria-hidden="true">"FAIL"</span>
        "At the worse axle, these stand {figures.projection(projection)} the bodywork."
      </p>
    </div>
  </article>
}
