// The stock, which is saved in the browser and shared by every tab. Each change is made to the
// newest saved stock, so a tab that's behind can't sell a set that has already gone. The changes
// themselves are in jobs.stet, lines.stet and restore.stet.
import json { Json }
import storage
import widgets/toasts
import ./book { Book }
import ./sample { sample_stock }
import ./saves { Save, is_overwritten }
import ./stock { Stock }

const stock_key = "stock"

live saved = storage.slot(stock_key, sample_stock(), on.outside_change: report_lost_changes())

// This tab's latest saves, and what each was for, in words for a message.
data OwnSave { save: Save, what: Text }

var own_saves: List<OwnSave> = []

// A slot whose text can no longer be read keeps the last value that it had, which may be behind.
pub live stock = if @is_unreadable { sample_stock() } else { @saved.value }
pub live is_unreadable = @saved.is_unreadable

pub fn read_again() { @saved.read_again() }

pub type Unsaved = unreadable | no_room | failed

pub fn Unsaved.message(self) -> Str {
  match self {
    :unreadable => "Nothing was changed, because the saved stock can't be read. Restore the sample stock to replace it."
    :no_room => "Nothing was changed. The stock couldn't be saved, because this browser's storage is full or turned off."
    :failed => "That change couldn't be saved, so it doesn't count. Reload the page, and try again."
  }
}

// A shelf's count of ids is lost if the saved stock is, but other tabs and their pins still hold
// the old ids. So new ones are taken from the clock.
fn change_at<R: Owned, E>(
  this_save: Save,
  edit stock: Stock,
  make_change: pure fn(edit Stock) -> R fails E,
) -> R {
  stock.skip_ids_below(this_save.at.ms())
  stock.record_save(this_save)
  make_change(edit stock)
}

fn has_room_for(stock: Stock) -> Bool {
  Storage.set(:local, "stock.trial", json.encode(stock))
    and Storage.set(:local, "stock.trial", none)
}

// A slot that fails to save keeps the change and stops hearing the other tabs, so it would go on
// selling sets that they have sold. That can't be undone, so the room is tried first. It can still
// fail, as in a tab that's older than the page's latest release, and then takes no more changes.
fn save<R: Owned, E>(what: Str, make_change: pure fn(edit Stock) -> R fails E) -> R {
  if @saved.has_failed { fail Unsaved.failed }
  this_save = Save { at: Clock.now(), mark: Random.below(1 << 50) }
  var changed = copy @stock
  _ = change_at(this_save, edit changed, make_change)
  if not has_room_for(changed) { fail Unsaved.no_room }
  outcome = @saved.change(it => change_at(this_save, edit it, make_change))
  if @saved.has_failed { fail Unsaved.failed }
  @own_saves.retain(own => own.save.is_near(this_save))
  @own_saves.push(OwnSave { save: this_save, what })
  outcome
}

fn report_lost_changes() {
  // A stock that's gone or damaged wasn't saved over by another window.
  if @is_unreadable or @saved.found is none { @own_saves.clear() }
  lost = @own_saves.filter(own => is_overwritten(own.save, @stock.saves))
  if lost.is_empty() { return }
  @own_saves.retain(own => not lost.has(own))
  changes = Set.of(lost.map(own => own.what)).keys().join(", and ")
  toasts.show(
    "Another window saved at the same moment, so your change wasn't kept: {changes}. Check it, and try again.",
    kind: :error,
    duration: 0s,
  )
}

// Call this in a turn (turns.stet). `what` names the change, in case another window saves over it.
// The page shows the sample in place of a stock that it can't read, and mustn't save that unasked.
pub fn change<R: Owned, E>(what: Str, make_change: pure fn(edit Stock) -> R fails E) -> R {
  @saved.read_again()
  if @is_unreadable { fail Unsaved.unreadable }
  save(what, make_change)
}

// This is `change` for a restore, and does save over a stock that can't be read.
pub fn overwrite(what: Str, make_change: pure fn(edit Stock)) {
  @saved.read_again()
  save(what, make_change)
}

// The saved stock without its shelves.
data BookAlone { book: Book = Book() }
BookAlone is Json

// The newest saved book, which may be readable even if the shelves beside it aren't.
pub fn readable_book() -> Book? {
  @saved.read_again()
  if not @is_unreadable { return @stock.book }
  json.try_decode<BookAlone>(try Storage.get(:local, stock_key))?.book
}
