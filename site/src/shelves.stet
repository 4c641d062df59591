// The stock, which is saved in the browser and shared by every tab. Each change is made to the
// newest saved stock, so a tab that's behind can't sell a set that has already gone.
import storage
import widgets/dialog
import widgets/toasts
import ./limits { Limits }
import ./parts { Tire, Wheel }
import ./sample { sample_stock }
import ./sale
import ./search { Offer }
import ./stock { Count, Price, Refusal }

pub table Kind | plural: Str {
  wheel        | "Wheels"
  tire         | "Tires"
}

live saved = storage.slot("stock", sample_stock())

pub live stock = @saved.value
pub live is_unreadable = @saved.is_unreadable

fn take_out(offer: Offer, limits: Limits) { @saved.change(it => sale.sell(edit it, offer, limits)) }

fn put_back(offer: Offer) { @saved.change(it => sale.undo(edit it, offer)) }

pub action fit_set(offer: Offer, limits: Limits) {
  overlap if running

  take_out(offer, limits) catch problem {
    message = match problem {
      Refusal(_) => "That set has just gone out of stock."
      sale.RuledOut(_) => "That set no longer meets the limits, so it wasn't taken from stock."
    }

    toasts.show(message, kind: :error)
    return
  }

  if not await toasts.show_with_button(
    "Four wheels and four tires were taken from stock.",
    "Undo",
    kind: :success,
  ) {
    return
  }

  put_back(offer) catch _ {
    toasts.show("The set couldn't be put back, because its stock lines have changed.", kind: :error)
  }
}

pub fn set_count(kind: Kind, id: Int, count: Count) {
  @saved.change(it => match kind {
    :wheel => it.wheels.set_count(id, count)
    :tire => it.tires.set_count(id, count)
  }) catch _ {
    say_line_is_gone()
  }
}

pub fn set_price(kind: Kind, id: Int, price: Price) {
  @saved.change(it => match kind {
    :wheel => it.wheels.set_price(id, price)
    :tire => it.tires.set_price(id, price)
  }) catch _ {
    say_line_is_gone()
  }
}

pub action remove(kind: Kind, id: Int, title: Text) {
  skip if running

  if not await dialog.confirm("Remove {title}?", accept: "Remove", is_destructive: true) { return }
  @saved.change(it => match kind {
    :wheel => it.wheels.remove(id)
    :tire => it.tires.remove(id)
  }) catch _ {
    say_line_is_gone()
  }
}

fn say_line_is_gone() {
  toasts.show("That line has been removed in another tab.", kind: :error)
}

// These two return false if the part is already listed.
pub fn add_wheel(wheel: Wheel, count: Count, price: Price) -> Bool {
  @saved.change(it => it.wheels.add(wheel, count, price)) catch _ { return false }
  true
}

pub fn add_tire(tire: Tire, count: Count, price: Price) -> Bool {
  @saved.change(it => it.tires.add(tire, count, price)) catch _ { return false }
  true
}

pub action restore_sample() {
  skip if running

  detail = "This replaces every wheel and tire, including those that you've added."
  if await dialog.confirm(
    "Restore the sample stock?",
    detail: detail,
    accept: "Restore",
    is_destructive: true,
  ) {
    @saved.change(it => sample.restock(edit it))
  }
}
