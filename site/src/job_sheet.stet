// The dialog that shows one set in full, for an offer or for a job as it now stands.
import icons { Icon }
import widgets/dialog
import ./book { Job }
import ./current_sheet
import ./garage
import ./rejections { reason }
import ./search { OfferId }
import ./sheet_contents { Contents, JobHeading }
import ./sheet_controls { JobControls, OfferControls }
import ./shelves
import ./storage_warnings { StorageWarnings }

pub view JobSheet() {
  subject = current_sheet.subject else return
  model = if subject is :job(job) { job.terms.model } else { garage.model }

  <dialog.Dialog class="job-sheet" aria-label="Job sheet" on.close={current_sheet.close()}>
    <header>
      <h2>"Job sheet: {model.title}"</h2>
      <button class="ghost icon" aria-label="Close" on.click={current_sheet.close()}>
        <Icon name={icons.x}/>
      </button>
    </header>
    match subject {
      :offer(id) => <ForOffer id={id}/>
      :job(seen) => <ForJob seen={seen}/>
    }
  </dialog.Dialog>
}

view ForOffer(id: OfferId) {
  <StorageWarnings/>
  if garage.offers.first_where(offer => offer.id() == id) is some(offer) {
    <Contents trial={offer.trial}><OfferControls offer={offer}/></Contents>
  } else {
    <p role="alert">
      "This set is no longer on offer, because the stock or the limits have changed."
    </p>
  }
}

view ForJob(seen: Job) {
  if shelves.stock.book.newest(seen) is some(job) {
    match job.state {
      :held => <ForHeldJob job={job}/>
      :fitted(fitting) => {
        <JobHeading job={job} limits={fitting.limits}/>
        <Contents trial={job.terms.trial(fitting.limits)}><JobControls job={job}/></Contents>
      }
      :released => <p role="alert">"Job {job.number} has been released, so it has no sheet."</p>
    }
  } else {
    <p role="alert">"This job can't be shown, because its book has been lost or can't be read."</p>
  }
}

view ForHeldJob(job: Job) {
  trial = job.terms.trial(garage.limits)
  failures = trial.failures().map(check => "{reason(check)}.")

  <JobHeading job={job} limits={garage.limits}/>
  <StorageWarnings/>
  if not failures.is_empty() {
    <p class="alert danger failures" role="alert">
      "This set can't be fitted within the current limits. {failures.join(" ")}"
    </p>
  }
  <Contents trial={trial}><JobControls job={job}/></Contents>
}
