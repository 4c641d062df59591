import icons { Icon }
import ./garage
import ./search { OfferId }

// `title` tells one set's button from another's, for a screen reader.
pub view PinButton(id: OfferId, title: Str) {
  is_pinned = garage.pins.has(id)

  <button
    class="ghost icon small pin"
    aria-label="Pin {title}"
    aria-pressed={is_pinned}
    data-tip={if is_pinned { "Unpin" } else { "Pin as a finalist" }}
    on.click={garage.toggle_pin(id)}
  >
    <Icon name={icons.pin}/>
  </button>
}
