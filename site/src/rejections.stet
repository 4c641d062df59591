// Why pairings were ruled out.
import ./fitment { Check, Trial }

pub table reason(check: Check) -> Str {
  :rim_diameter    => "Nothing of its rim size to pair with"
  :bolt_pattern    => "Wrong bolt pattern"
  :hub_and_brakes  => "Fouls the hub or brakes"
  :rim_width       => "Rim width doesn't suit the tire"
  :in_stock        => "Fewer than four in stock"
  :free            => "Held for another customer"
  :load            => "Load rating too low"
  :speedometer     => "Speedometer too far off"
  :projection      => "Too far out at the fender"
  :rim_projection  => "Rim outside the bodywork"
  :inner_clearance => "Too close to the strut"
  :arch_clearance  => "Too close to the arch"
  :budget          => "Over budget"
}

pub data Tally {
  key check: Check,
  // The trials that fail this check first. A trial is counted once, however many it fails.
  ruled_out: Int,
  // Those of them that fail nothing else.
  near_misses: Int,
}

pub fn tally(trials: [Trial]) -> List<Tally> {
  failures = trials.map(trial => trial.failures())
  tallies = Check.all.map(check => Tally {
    check,
    ruled_out: failures.count(failed => failed.first() == check),
    near_misses: failures.count(failed => failed == [check]),
  })

  tallies.filter(it => it.ruled_out > 0)
}

// The garage can restock or change a limit, but it can't make a wheel bolt on or tuck a rim in.
pub fn is_up_to_the_garage(check: Check) -> Bool {
  check is not :rim_diameter | :bolt_pattern | :hub_and_brakes | :rim_width | :rim_projection
}

// What came of one part's trials: the number of sets that it's in, or else the check that stopped
// the trial that got furthest.
pub data Outcome { sets: Int, words: Text }

pub fn outcome(trials: [Trial]) -> Outcome {
  sets = trials.count(trial => trial.fits())
  if sets > 0 {
    return Outcome { sets, words: "In {sets.with_noun("set", "sets")}" }
  }

  stops = trials.filter_map(trial => trial.failures().first())
  furthest = stops.max_by(check => Int(check)) else Check.rim_diameter
  Outcome { sets, words: reason(furthest) }
}
