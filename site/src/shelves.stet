// The stock, which is saved in the browser and shared by every tab. Each change is made to the
// newest saved stock, so a tab that's behind can't sell a set that has already gone.
import storage
import widgets/toasts
import ./sample { sample_stock }
import ./search { OfferId }

live saved = storage.slot("stock", sample_stock())

pub live stock = @saved.value

pub action fit_set(id: OfferId) {
  overlap if running

  @saved.change(it => it.take_set(id.wheel, id.tire)) catch _ {
    toasts.show("That set has just gone out of stock.", kind: :error)
    return
  }

  if not await toasts.show_with_button(
    "Four wheels and four tires were taken from stock.",
    "Undo",
    kind: :success,
  ) {
    return
  }

  @saved.change(it => it.put_back_set(id.wheel, id.tire)) catch _ {
    toasts.show("The set couldn't be put back, because its stock lines have changed.", kind: :error)
  }
}
