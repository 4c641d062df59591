// The plate and the buttons at the foot of a job sheet. None of them is printed.
import icons { Icon }
import unicode
import ./book { Job, Plate, longest_plate }
import ./current_sheet
import ./jobs
import ./search { Offer }

pub view OfferControls(offer: Offer) {
  var typed = ""
  var problem: Text? = none

  fn refuse(message: Str) {
    @problem = message
    Window.focus("plate")
  }

  // Both buttons share this, so that neither is heard while the other waits for its turn to save.
  action order(is_hold: Bool) {
    skip if running

    // A second press finds the sheet closed, and takes nothing.
    if current_sheet.subject is none { return }
    plate = Plate.of(unicode.trim(@typed))
      else return refuse("A plate has {longest_plate} characters at most.")

    (if is_hold {
      await jobs.hold(offer, plate)
    } else {
      await jobs.sell(offer, plate)
    }) catch refusal {
      return refuse(match refusal {
        :missing => "Enter the car's plate to hold this set."
        :has_hold(number) =>
          "That plate already has a set held, as job {number}. Fit or release it under Jobs."
      })
    }

    current_sheet.close()
  }

  <div class="controls">
    if @problem is some(message) { <p class="alert danger" role="alert">{message}</p> }
    <label>
      "Plate"
      <input id="plate" autocomplete="off" value={edit @typed} on.input={@problem = none}/>
    </label>
    <PrintButton/>
    <button on.click={order(is_hold: true)}>"Hold this set"</button>
    <button class="primary" on.click={order(is_hold: false)}>"Fit this set"</button>
  </div>
}

pub view JobControls(job: Job) {
  <div class="controls for-job">
    <PrintButton/>
    if job.state is :held {
      <button on.click={release(job)}>"Release this set"</button>
      <button class="primary" on.click={jobs.fit_held(job)}>"Fit this set"</button>
    }
  </div>
}

action release(job: Job) {
  skip if running

  if await jobs.release(job) { current_sheet.close() }
}

view PrintButton() {
  <button on.click={Window.print()}><Icon name={icons.printer}/>"Print"</button>
}
