// How many pairings each check ruled out. The pairings themselves are never listed.
import ./garage
import ./rejections { is_up_to_the_garage, reason }

live tallies = rejections.tally(garage.trials)

pub view RuledOut() {
  total = @tallies.sum(it => it.ruled_out)

  if total > 0 {
    <section class="panel ruled-out" aria-label="Ruled out">
      <hgroup>
        <h2>
          "{total.with_commas()} of {garage.trials.size.with_noun("pairing", "pairings")} ruled out"
        </h2>
        <p>
          "Every wheel was tried with every tire of its rim size. Each pairing is counted at the first check that it failed."
        </p>
      </hgroup>
      <ul>
        for tally in @tallies {
          <li>
            <span>{reason(tally.check)}</span>" "
            <b>{tally.ruled_out.with_commas()}</b>
            <span class="bar" style.width="{tally.ruled_out * 100 / total}%"></span>
          </li>
        }
      </ul>
    </section>
  }
}

// Takes the finalists' place, and says what would bring some back.
pub view NothingFits() {
  near = @tallies.filter(it => it.near_misses > 0 and is_up_to_the_garage(it.check))

  <div class="nothing-fits" role="status">
    <h3>"Nothing in stock fits within these limits"</h3>
    if near.is_empty() {
      <p>"Changing any one limit wouldn't help. Try resetting the limits, or add to the stock."</p>
    } else {
      <p>"These pairings miss on just one check:"</p>
      <ul>
        for tally in near {
          <li><span>{reason(tally.check)}</span>" "<b>{tally.near_misses.with_commas()}</b></li>
        }
      </ul>
    }
  </div>
}
