// A wheel and tire finder for an inspection garage.
import widgets/dialog
import widgets/tabs
import widgets/toasts
import widgets/tooltips
import ./bench { Bench }
import ./book { Job }
import ./car_picker { CarPicker }
import ./garage
import ./job_sheet { JobSheet }
import ./jobs
import ./jobs_screen { JobsScreen }
import ./limits_form { LimitsForm }
import ./lines
import ./offer_table { OfferTable }
import ./restore
import ./ruled_out { RuledOut }
import ./sale
import ./shelves
import ./stock
import ./stock_screen { StockScreen }
import ./storage_warnings { StorageWarnings }
import ./turns

// A change is first tried on a copy of the stock, so a fitting counts only if it was then saved.
spec fn is_saved_fitting(job: Job) -> Bool {
  ((any sale.sell returned fitted { fitted == job })
      or any sale.fit_held returned fitted { fitted == job })
    and any jobs.save_by_limits returned saved { saved == job }
}

// These cover every handler on the page. Undo is offered only once a set has been taken, with room
// to save that, and a set is put back only if that same set was taken, and Undo was pressed.
claim before toasts.show_with_button {
  any jobs.save_by_limits returned job { is_saved_fitting(job) }
}

claim before toasts.show_with_button { shelves.has_room_for returned true }
claim before sale.undo { toasts.show_with_button returned true }
claim before sale.undo(_, job) { is_saved_fitting(job) }

// A set is sold or first held only by the limits that were read afresh for it.
claim before sale.sell(_, _, limits) {
  any garage.newest_limits() returned newest { newest == limits }
}

claim before sale.hold(_, _, limits) {
  any garage.newest_limits() returned newest { newest == limits }
}

claim before sale.fit_held(_, _, limits) {
  any garage.newest_limits() returned newest { newest == limits }
}

// Lines are removed, holds released, and the stock or the limits replaced, only after a yes.
claim before stock.Stock.remove { dialog.confirm returned true }
claim before sale.release { dialog.confirm returned true }
claim before restore.replace_with_sample { dialog.confirm returned true }
claim before garage.reset_limits { dialog.confirm returned true }

// The stock is saved only in this window's turn.
claim before shelves.save { turns.begin called }

// There's no way around those, or around the functions that refuse to save over what can't be read.
claim never uses sale.sell except [jobs.sell]
claim never uses sale.hold except [jobs.hold]
claim never uses sale.hold_again except [jobs.hold_again]
claim never uses sale.fit_held except [jobs.fit_held]
claim never uses sale.release except [jobs.release]
claim never uses sale.undo except [jobs.offer_undo]
claim never uses stock.Stock.add_job except [sale.sell, sale.hold]

claim never uses stock.Stock.move_job except [
  sale.fit_held,
  sale.release,
  sale.hold_again,
  sale.undo,
]

claim never uses stock.Stock.point_job_at_free_lines except [sale.hold_again]
claim never uses stock.Stock.remove except [lines.remove]
claim never uses stock.Stock.start_over except [restore.replace_with_sample]
claim never uses shelves.save except [shelves.change, restore.replace_with_sample]

claim never uses Storage.set except [
  shelves.save, garage.change_limits, garage.reset_limits,
  garage.choose_model, garage.toggle_pin, turns.begin, turns.end,
]

table Screen | label: Str {
  finder     | "Finder"
  wheels     | "Wheel stock"
  tires      | "Tire stock"
  jobs       | "Jobs"
}

view Page() {
  var screen = Screen.finder

  <header class="masthead">
    <div>
      <svg viewBox="0 0 32 32" aria-hidden="true">
        <path d="M1 24h2v-3a13 13 0 0 1 26 0v3h2"/>
        <circle cx="16" cy="21" r="7"/>
      </svg>
      <h1>"Wheels That Clear the Arch"</h1>
      <p>"Pick the car and set your limits to see what fits from stock."</p>
      <tabs.Tabs
        id="screens"
        class="dark"
        aria-label="Screens"
        items={Screen.all}
        selected={@screen}
        on.select={@screen = value}
      >
        view label(choice) { "{choice.label}" }
      </tabs.Tabs>
    </div>
  </header>
  <main>
    <tabs.Panel id="screens" class="screen">
      <StorageWarnings/>
      if @screen is not :jobs { <CarPicker/> }
      match @screen {
        :finder => <Finder/>
        :wheels => <StockScreen kind={:wheel}/>
        :tires => <StockScreen kind={:tire}/>
        :jobs => <JobsScreen/>
      }
    </tabs.Panel>
  </main>
  <JobSheet/>
  <dialog.ConfirmDialog/>
  <toasts.ToastList/>
  <tooltips.Tooltips/>
}

view Finder() {
  <LimitsForm/>
  <Bench/>
  if not garage.offers.is_empty() { <OfferTable key={garage.model}/> }
  <RuledOut/>
}
