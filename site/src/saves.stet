// A record of the latest saves, which is saved with the stock. Each window adds to the record that
// it started from, so one whose save has been written over finds that save missing.

// The mark is random, since two windows may save in the same millisecond.
pub data Save { at: Moment, mark: Int }

// This is far longer than a window takes to hear of another's save.
const kept_for = 30s

pub fn Save.is_near(self, other: Save) -> Bool { (@at.ms() - other.at.ms()).abs() <= kept_for.ms() }

pub fn with_save(record: [Save], save: Save) -> List<Save> {
  claim not is_overwritten(save, result)

  // A save that this one started from isn't taken for lost.
  claim every earlier in record { not is_overwritten(earlier, result) }

  record.filter(earlier => earlier.is_near(save)) + [save]
}

// It's false for a save that's too old for the record to tell.
pub fn is_overwritten(save: Save, record: [Save]) -> Bool {
  record.last() is some(latest) and save.is_near(latest) and not record.has(save)
}

// If a window saves without having seen another's recent save, that one is found to be lost.
pub proof fn finds_a_lost_save(record: [Save], lost: Save, rival: Save) {
  require not record.has(lost) and lost != rival
  require -30_000 <= lost.at.ms() - rival.at.ms() <= 30_000
  claim is_overwritten(lost, with_save(record, rival))
}
