// Restoring the sample stock, which is the only way to replace a stock that can't be read.
import widgets/dialog
import widgets/toasts
import ./book { Book, Job }
import ./jobs
import ./sample
import ./shelves
import ./turns { in_turn }

fn what_restoring_does(holds: List<Job>?) -> Text {
  to_the_book = match holds {
    some([]) => "No set is held, and the book of jobs is kept."
    some(held) =>
      "{held.size.with_noun("hold", "holds")} will be released, and the book of jobs is kept."
    none =>
      "The book of jobs can't be read, so any holds are lost with it, and a new one is started."
  }

  "This replaces every wheel and tire, including those that you've added. {to_the_book}"
}

pub action ask_to_restore() {
  skip if running

  // Another tab may hold a set while the question is open, and then the yes wasn't about that one.
  loop {
    holds = shelves.readable_book()?.holds()
    if not await dialog.confirm(
      "Restore the sample stock?",
      detail: what_restoring_does(holds),
      accept: "Restore",
      is_destructive: true,
    ) {
      return
    }

    is_done = await in_turn(() => {
      book = shelves.readable_book()
      if book?.holds() != holds { return false }
      replace_with_sample(book)
      true
    })

    if is_done { return }
  }
}

fn replace_with_sample(take book: Book?) {
  date = jobs.today()
  rescued = if shelves.is_unreadable { some(book else Book()) } else { none }
  shelves.overwrite("restoring the sample stock", it => {
    it.start_over(rescued, date)
    sample.fill(edit it)
  }) catch why {
    toasts.show(why.message(), kind: :error)
  }
}
