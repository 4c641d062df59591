// Adding, correcting and removing the lines on the shelves.
import widgets/dialog
import widgets/toasts
import ./book { Plate }
import ./parts { Tire, Wheel }
import ./shelves { Unsaved }
import ./stock { Count, Kind, Price, Refusal, Stock, set_size }
import ./turns { in_turn }

fn why_held(plates: [Plate]) -> Text {
  "Nothing was changed, because {set_size * plates.size} of these are held for {plates.join(", ")}."
}

fn save<E>(what: Str, make_change: pure fn(edit Stock) fails E) {
  await in_turn(() => shelves.change(what, make_change))
}

fn change_line(kind: Kind, id: Int, what: Str, make_change: pure fn(edit Stock) fails Refusal) {
  await save(what, make_change) catch problem {
    message = match problem {
      Refusal(:held) => why_held(shelves.stock.plates_holding(kind, id))
      Refusal(_) => "That line has been removed in another tab."
      Unsaved(why) => why.message()
    }

    toasts.show(message, kind: :error)
  }
}

pub action set_count(kind: Kind, id: Int, title: Text, count: Count) {
  queue if running

  await change_line(kind, id, "the count of {title}", it => it.set_count(kind, id, count))
}

pub action set_price(kind: Kind, id: Int, title: Text, price: Price) {
  queue if running

  await change_line(kind, id, "the price of {title}", it => it.set_price(kind, id, price))
}

pub action remove(kind: Kind, id: Int, title: Text) {
  skip if running

  if await dialog.confirm("Remove {title}?", accept: "Remove", is_destructive: true) {
    await change_line(kind, id, "removing {title}", it => it.remove(kind, id))
  }
}

// These two fail if the part is already listed, or the change can't be saved.
pub fn add_wheel(wheel: Wheel, count: Count, price: Price) {
  await save("adding {wheel.title()}", it => it.add_wheel(wheel, count, price))
}

pub fn add_tire(tire: Tire, count: Count, price: Price) {
  await save("adding {tire.title()}", it => it.add_tire(tire, count, price))
}
