import ./figures

// Text that wraps at any space but the one between a figure and its unit.
pub view Measured(text: Str) {
  for at, phrase in figures.unbroken_phrases(text) key at {
    if at > 0 { " " }
    <span>{phrase}</span>
  }
}
