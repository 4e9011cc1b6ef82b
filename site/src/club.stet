// The club whose ratings the page is showing. They're kept in this browser, and sent nowhere.
import storage
import widgets/toasts
import ./ratings { Ratings }
import ./reading { Source }
import ./sample

live saved = storage.slot("ratings", Source { text: "" })

// Text that can't be read isn't saved by this page, but storage can be written by hand.
live own_table = table_in(@saved.value)

pub live source = @saved.value
pub live is_sample = @own_table is none
pub live table = @own_table else sample.table()

fn table_in(source: Source) -> Ratings? {
  found = reading.read(source) catch _ { return none }
  found.table
}

// Saves new ratings. If that replaces others, it offers to bring them back.
pub action plant(next: Source) {
  overlap if running

  (before, was_sample) = (copy @source, @is_sample)
  @saved.set(next)
  if was_sample or before == next { return }
  if await toasts.show_with_button("Your earlier ratings were replaced.", "Undo") {
    // If the ratings have changed again since, the newest get their own Undo.
    if @source == next { @saved.set(before) } else { plant(before) }
  }
}
