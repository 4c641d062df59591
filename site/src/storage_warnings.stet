import ./garage
import ./shelves

// Without these, the page would quietly offer sets from a stock that the garage doesn't have.
pub view StorageWarnings() {
  if shelves.is_unreadable {
    <p class="alert warning" role="alert">
      "The saved stock couldn't be read, so this is the sample stock."
    </p>
  }
  if garage.are_limits_unreadable {
    <p class="alert warning" role="alert">
      "The saved limits couldn't be read, so these are the usual ones."
    </p>
  }
}
