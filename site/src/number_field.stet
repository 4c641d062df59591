// A number that can be typed or stepped. It's a text field, because a browser's own number field
// drops the characters that it doesn't know, and so turns −2 into 2 before the page sees it.
import icons { Icon }
import widgets/toasts
import ./scales { Scale }

// `steps` and what `on.enter` is given are both counted in the scale's steps.
pub view NumberField(label: Str, scale: Scale, steps: Int, on.enter: Int, ...input) {
  var typed: Text? = none
  live saved = scale.text(steps)

  // Whether or not the entry is taken, the field goes back to showing what's saved.
  fn enter(entry: Str, plus: Int = 0) {
    @typed = none
    entered = scale.read(entry) else {
      quoted = if entry.size > 60 { "{entry.first_bytes(60)}…" } else { entry }
      toasts.show("{label} wasn't changed to “{quoted}”. {scale.advice()}", kind: :error)
      return
    }

    on.enter((entered + plus).clamp(scale.low(), scale.high()))
  }

  <span class="number-field">
    <input
      role="spinbutton"
      aria-label={label}
      aria-valuenow={@saved}
      aria-valuemin={scale.text(scale.low())}
      aria-valuemax={scale.text(scale.high())}
      inputmode={keypad_for(scale)}
      autocomplete="off"
      value={@typed else @saved}
      on.input={@typed = value}
      on.blur={@typed = none}
      on.change={enter(value)}
      on.keydown.up.prevent={enter(value, plus: 1)}
      on.keydown.down.prevent={enter(value, plus: -1)}
      ...
    />
    <span class="arrows">
      for (way, icon, plus) in [("up", icons.chevron_up, 1), ("down", icons.chevron_down, -1)]
          key way {
        <button
          type="button"
          class="ghost"
          tabindex="-1"
          aria-label="Step {way}: {label}"
          on.click={enter(@saved, plus: plus)}
        >
          <Icon name={icon}/>
        </button>
      }
    </span>
  </span>
}

// A phone's keypads for numbers may have no minus.
fn keypad_for(scale: Scale) -> Literal {
  if scale.low() < 0 { "text" } else if scale.has_tenths { "decimal" } else { "numeric" }
}
