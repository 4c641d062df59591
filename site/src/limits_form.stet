// The garage's limits. A limit applies once its field is left or Enter is pressed, and an entry
// that its type doesn't allow is turned down with that type's message.
import ./garage
import ./limits { Limits }

pub view LimitsForm() {
  live limits = garage.limits

  <section class="panel limits" aria-label="Garage limits">
    <header>
      <h2>"Garage limits"</h2>
      <button
        class="link"
        disabled={@limits == Limits {} and not garage.are_limits_unreadable}
        on.click={garage.ask_to_reset_limits()}
      >
        "Reset limits"
      </button>
    </header>
    <Limit label="Past the fender" bound="max" unit="mm">
      <input
        type="number"
        aria-label="Past the fender"
        aria-describedby="fender-hint"
        min="-20"
        max="10"
        value={@limits.max_projection}
        on.change={garage.change_limits(it => it.max_projection = value)}
      />
    </Limit>
    <Limit label="Gap to the strut" bound="min" unit="mm">
      <input
        type="number"
        aria-label="Gap to the strut"
        min="0"
        max="40"
        value={@limits.min_inner_clearance}
        on.change={garage.change_limits(it => it.min_inner_clearance = value)}
      />
    </Limit>
    <Limit label="Gap to the arch" bound="min" unit="mm">
      <input
        type="number"
        aria-label="Gap to the arch"
        min="0"
        max="40"
        value={@limits.min_arch_clearance}
        on.change={garage.change_limits(it => it.min_arch_clearance = value)}
      />
    </Limit>
    <Limit label="Speedometer change" bound="max" unit="%">
      <input
        type="number"
        aria-label="Speedometer change"
        min="0"
        max="10"
        step="0.1"
        value={@limits.max_speed_change}
        on.change={garage.change_limits(it => it.max_speed_change = value)}
      />
    </Limit>
    <Limit label="Load reserve" bound="min" unit="%">
      <input
        type="number"
        aria-label="Load reserve"
        min="0"
        max="50"
        value={@limits.load_reserve}
        on.change={garage.change_limits(it => it.load_reserve = value)}
      />
    </Limit>
    <Limit label="Budget for the set" bound="max" unit="yen">
      <input
        inputmode="numeric"
        aria-label="Budget for the set"
        placeholder="any"
        value={@limits.budget}
        on.change={garage.change_limits(it => it.budget = value)}
      />
    </Limit>
    <small id="fender-hint" class="muted">
      "A fender limit above 0 lets only the tire stand out. The rim must always be flush or inside."
    </small>
  </section>
}

view Limit(label: Str, bound: Str, unit: Str, children: view()) {
  <label>
    {label}
    <span class="input"><span>{bound}</span>children()<span>{unit}</span></span>
  </label>
}
