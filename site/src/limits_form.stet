// The garage's limits. A limit applies once its field is left or Enter is pressed, and an entry
// that it doesn't allow is turned down with a message.
import ./garage
import ./limits { Limits }
import ./number_field { NumberField }
import ./parts { Tenths }
import ./scales { Scale }

pub view LimitsForm() {
  live limits = garage.limits

  <section class="panel limits" aria-label="Garage limits">
    <header>
      <h2>"Garage limits"</h2>
      <button
        class="link"
        disabled={@limits == Limits {} and not garage.are_limits_unreadable}
        on.click={garage.ask_to_reset_limits()}
      >
        "Reset limits"
      </button>
    </header>
    <SteppedLimit
      label="Past the fender"
      bound="max"
      unit="mm"
      aria-describedby="fender-hint"
      scale={:projection}
      steps={@limits.max_projection}
      on.enter={garage.change_limits(it => it.max_projection = value)}
    />
    <SteppedLimit
      label="Gap to the strut"
      bound="min"
      unit="mm"
      scale={:clearance}
      steps={@limits.min_inner_clearance}
      on.enter={garage.change_limits(it => it.min_inner_clearance = value)}
    />
    <SteppedLimit
      label="Gap to the arch"
      bound="min"
      unit="mm"
      scale={:clearance}
      steps={@limits.min_arch_clearance}
      on.enter={garage.change_limits(it => it.min_arch_clearance = value)}
    />
    <SteppedLimit
      label="Speedometer change"
      bound="max"
      unit="%"
      scale={:speed_change}
      steps={@limits.max_speed_change.units}
      on.enter={garage.change_limits(it => it.max_speed_change = Tenths.units(value))}
    />
    <SteppedLimit
      label="Load reserve"
      bound="min"
      unit="%"
      scale={:load_reserve}
      steps={@limits.load_reserve}
      on.enter={garage.change_limits(it => it.load_reserve = value)}
    />
    <Limit label="Budget for the set" bound="max" unit="yen">
      view field(label) {
        <input
          inputmode="numeric"
          aria-label={label}
          placeholder="any"
          value={@limits.budget}
          on.change={garage.change_limits(it => it.budget = value)}
        />
      }
    </Limit>
    <small id="fender-hint" class="muted">
      "A fender limit above 0 lets only the tire stand out. The rim must always be flush or inside."
    </small>
  </section>
}

view SteppedLimit(
  label: Str,
  bound: Str,
  unit: Str,
  scale: Scale,
  steps: Int,
  on.enter: Int,
  ...input,
) {
  <Limit label={label} bound={bound} unit={unit}>
    view field(name) {
      <NumberField label={name} scale={scale} steps={steps} on.enter={on.enter(value)} .../>
    }
  </Limit>
}

// The field is given the label for its name, which would otherwise take in the bound and the unit.
view Limit(label: Str, bound: Str, unit: Str, field: view(Str)) {
  <label>
    {label}
    <span class="input"><span>{bound}</span>field(label)<span>{unit}</span></span>
  </label>
}
