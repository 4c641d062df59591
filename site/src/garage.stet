// The car and the limits, and the sets that they lead to.
import json { Json }
import storage
import widgets/dialog
import widgets/toasts
import ./cars { Model, car_of }
import ./finalists
import ./limits { Limits }
import ./search { OfferId, find_offers, pair_up }
import ./shelves

// The car that's being worked on. Each tab has its own, so a garage can keep one open for each bay.
data Bay { model: Model = :nagare, pins: List<OfferId> = [] }
Bay is Json

// This key has nothing to do with the book of jobs, and is older than it. It has to stay, or a tab
// that's reloaded into a new release would lose its car and its pins.
const bay_key = "job"

live bay = storage.slot(bay_key, Bay {}, area: :session)
live saved_limits = storage.slot("limits", Limits {})

pub live model = @bay.value.model
pub live pins = @bay.value.pins
pub live limits = if @are_limits_unreadable { Limits {} } else { @saved_limits.value }
pub live are_limits_unreadable = @saved_limits.is_unreadable
pub live car = car_of(@model)
pub live trials = pair_up(@car, @limits, shelves.stock)
pub live offers = find_offers(@car, @limits, shelves.stock)
pub live shortlist = finalists.choose(@offers, @pins)

// A tab that was frozen may have missed a change, so it looks again before anyone reads from it.
task catch_up {
  loop {
    await Window.wait_for(["visibilitychange", "beforeprint"])
    @saved_limits.read_again()
    shelves.read_again()
  }
}

pub fn choose_model(model: Model) {
  if model != @model { @bay.set(Bay { model }) }
}

pub fn toggle_pin(id: OfferId) {
  @bay.set(Bay { model: @model, pins: finalists.toggle_pin(@pins, id, @offers) })
}

pub type UnusableLimits = unreadable | unsaved

pub fn UnusableLimits.message(self) -> Str {
  match self {
    :unreadable => "Nothing was changed, because the saved limits can't be read. Reset the limits to replace them."
    :unsaved =>
      "No set was taken, because the limits couldn't be saved. Reload the page, and check them."
  }
}

// A tab that was frozen may not have heard of a change. Limits that can't be read may be stricter
// than the usual ones, so those can't stand in for them.
fn newest_limits() -> Limits {
  @saved_limits.read_again()
  if @are_limits_unreadable { fail UnusableLimits.unreadable }
  @limits
}

pub fn limits_to_sell_by() -> Limits {
  // A slot that holds on to an unsaved value doesn't hear of stricter limits from another tab.
  if @saved_limits.has_failed { fail UnusableLimits.unsaved }
  newest_limits()
}

// This edits the newest saved limits, so a tab that's behind doesn't write its old ones back.
pub fn change_limits(make_change: pure fn(edit Limits)) {
  _ = newest_limits() catch why { return toasts.show(why.message(), kind: :error) }
  @saved_limits.change(make_change)
}

pub action ask_to_reset_limits() {
  skip if running

  detail = "This replaces all of the garage's limits with the usual ones, in every tab."
  if await dialog.confirm(
    "Reset the limits?",
    detail: detail,
    accept: "Reset",
    is_destructive: true,
  ) {
    reset_limits()
  }
}

fn reset_limits() {
  // A slot replaces text that it can't read only with a value other than its default. This one
  // is strict, in case another tab sees it.
  if @are_limits_unreadable { @saved_limits.set(Limits { budget: 0 }) }
  @saved_limits.set(Limits {})
}
