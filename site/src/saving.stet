// Replaces the ratings that are saved in this browser, and the switch that goes with them.
import ./allowance
import ./club
import ./reading { Source }
import ./undo

// Saved text is someone's work, even if it can't be read as a table.
pub fn has_saved_other_than(other: Source) -> Bool {
  not club.own_source.text.is_blank() and club.own_source != other
}

pub fn forget() { plant(club.no_source, allowance.is_on) }

// If the new ratings replace others, it offers to bring those back.
pub action plant(next: Source, allows: Bool) {
  overlap if running

  (before, is_replacing) = (copy club.own_source, has_saved_other_than(next))
  changes_choice = allows != allowance.own_choice
  club.save(next)
  if changes_choice { allowance.save(allows) }
  club.leave_link()
  if not is_replacing { return }
  if await undo.offer("Your earlier ratings were replaced.") {
    if changes_choice { allowance.save(not allows) }

    // If the ratings have changed again since, the newest get their own Undo.
    if club.own_source == next { club.save(before) } else { plant(before, allowance.own_choice) }
  }
}
