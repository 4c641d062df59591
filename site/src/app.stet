// A wheel and tire finder for an inspection garage.
import widgets/dialog
import widgets/tabs
import widgets/toasts
import widgets/tooltips
import ./bench { Bench }
import ./car_picker { CarPicker }
import ./garage
import ./job_sheet { JobSheet }
import ./jobs_screen { JobsScreen }
import ./limits_form { LimitsForm }
import ./offer_table { OfferTable }
import ./ruled_out { RuledOut }
import ./sale
import ./shelves
import ./stock
import ./stock_screen { StockScreen }
import ./storage_warnings { StorageWarnings }
import ./turns

// These cover every handler on the page. Undo is offered only once a set has been taken, with room
// to save that, and a set is put back only if that same set was taken, and Undo was pressed.
claim before toasts.show_with_button { shelves.take_out returned _ or shelves.take_held returned _ }
claim before toasts.show_with_button { shelves.has_room_for returned true }

claim before shelves.put_back { toasts.show_with_button returned true }

claim before shelves.put_back(job) {
  (any shelves.take_held returned fitted { fitted == job })
    or any shelves.take_out returned fitted { fitted == job }
}

// A set is sold or first held only by the limits that were read afresh for it.
claim before shelves.take_out(_, limits) {
  any garage.newest_limits() returned newest { newest == limits }
}

claim before shelves.set_aside(_, limits) {
  any garage.newest_limits() returned newest { newest == limits }
}

claim before shelves.take_held(_, limits) {
  any garage.newest_limits() returned newest { newest == limits }
}

// Lines are removed, holds released, and the stock or the limits replaced, only after a yes.
claim before shelves.remove_line { dialog.confirm returned true }
claim before shelves.release_job { dialog.confirm returned true }
claim before shelves.replace_with_sample { dialog.confirm returned true }
claim before garage.reset_limits { dialog.confirm returned true }

// The stock is saved only in this window's turn.
claim before shelves.save { turns.begin called }

// There's no way around those, or around the functions that refuse to save over what can't be read.
claim never uses sale.sell except [shelves.take_out]
claim never uses sale.hold except [shelves.set_aside]
claim never uses sale.hold_again except [shelves.set_aside_again]
claim never uses sale.fit_held except [shelves.take_held]
claim never uses sale.release except [shelves.release_job]
claim never uses sale.undo except [shelves.put_back]
claim never uses stock.Stock.add_job except [sale.sell, sale.hold]

claim never uses stock.Stock.move_job except [
  sale.fit_held,
  sale.release,
  sale.hold_again,
  sale.undo,
]

claim never uses stock.Stock.find_parts except [sale.hold_again]
claim never uses stock.Stock.remove except [shelves.remove_line]
claim never uses stock.Stock.clear except [shelves.replace_with_sample]
claim never uses shelves.save except [shelves.change_stock, shelves.replace_with_sample]

claim never uses Storage.set except [
  shelves.save, garage.change_limits, garage.reset_limits,
  garage.choose_model, garage.toggle_pin, turns.begin, turns.end,
]

table Screen | label: Str {
  finder     | "Finder"
  wheels     | "Wheel stock"
  tires      | "Tire stock"
  jobs       | "Jobs"
}

view Page() {
  var screen = Screen.finder

  <header class="masthead">
    <div>
      <svg viewBox="0 0 32 32" aria-hidden="true">
        <path d="M1 24h2v-3a13 13 0 0 1 26 0v3h2"/>
        <circle cx="16" cy="21" r="7"/>
      </svg>
      <h1>"Wheels That Clear the Arch"</h1>
      <p>"Pick the car and set your limits to see what fits from stock."</p>
      <tabs.Tabs
        id="screens"
        class="dark"
        aria-label="Screens"
        items={Screen.all}
        selected={@screen}
        on.select={@screen = value}
      >
        view label(choice) { "{choice.label}" }
      </tabs.Tabs>
    </div>
  </header>
  <main>
    <tabs.Panel id="screens" class="screen">
      <StorageWarnings/>
      if @screen is not :jobs { <CarPicker/> }
      match @screen {
        :finder => <Finder/>
        :wheels => <StockScreen kind={:wheel}/>
        :tires => <StockScreen kind={:tire}/>
        :jobs => <JobsScreen/>
      }
    </tabs.Panel>
  </main>
  <JobSheet/>
  <dialog.ConfirmDialog/>
  <toasts.ToastList/>
  <tooltips.Tooltips/>
}

view Finder() {
  <LimitsForm/>
  <Bench/>
  if not garage.offers.is_empty() { <OfferTable key={garage.model}/> }
  <RuledOut/>
}
