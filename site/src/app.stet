// A wheel and tire finder for an inspection garage.
import widgets/toasts
import widgets/tooltips
import ./bench { Bench }
import ./car_picker { CarPicker }
import ./garage
import ./job_sheet { JobSheet }
import ./limits_form { LimitsForm }
import ./offer_table { OfferTable }
import ./ruled_out { RuledOut }

view Page() {
  <header class="masthead">
    <div>
      <svg viewBox="0 0 32 32" aria-hidden="true">
        <path d="M1 24h2v-3a13 13 0 0 1 26 0v3h2"/>
        <circle cx="16" cy="21" r="7"/>
      </svg>
      <h1>"Wheels That Clear the Arch"</h1>
    </div>
  </header>
  <main>
    <CarPicker/>
    <LimitsForm/>
    <Bench/>
    if not garage.offers.is_empty() { <OfferTable/> }
    <RuledOut/>
  </main>
  <JobSheet/>
  <toasts.ToastList/>
  <tooltips.Tooltips/>
}
