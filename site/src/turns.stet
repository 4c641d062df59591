// Windows take turns to change the stock. A long book takes 0.1 s to save, and no other window
// hears of that until it's done. So a window first puts up a short note, which they hear at once.
const note_key = "stock.saving"

// A note that's older than this was left by a window that has crashed.
const longest_turn = 3s

fn is_taken() -> Bool {
  since = Storage.get(:local, note_key)?.to_int() else return false
  now = Clock.now().ms()
  now - longest_turn.ms() < since < now + longest_turn.ms()
}

// If there's no room for the note, there's none for the change either, and that's reported.
fn begin() { _ = Storage.set(:local, note_key, "{Clock.now().ms()}") }

fn end() { _ = Storage.set(:local, note_key, none) }

// It waits only if another window is saving. `work` has to read all that its change depends on.
pub fn in_turn<R, E>(work: fn() -> R fails E) -> R {
  while is_taken() { await sleep(10ms) }
  begin()
  outcome = work() catch problem {
    end()
    fail problem
  }

  end()
  outcome
}
