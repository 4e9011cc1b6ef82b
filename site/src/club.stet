// The club whose ratings the page is showing: one from a link, or else the one that's saved in this
// browser, or else the sample.
import router
import storage
import ./gaps { Measure }
import ./links
import ./reading { Source }
import ./sample
import ./undo

pub type Origin = shared | own | made_up

data Flip { link: links.Link?, is_on: Bool }

const no_source = Source { text: "" }

live saved = storage.slot("ratings", no_source)

// Whether this browser's owner allows for harsh and generous raters.
live own_choice = storage.slot("allowance", false)

// Links get cut short and storage can be written by hand, so either may not be a table.
live own_sheet = reading.try_read(@saved.value)
live link = links.unpack(router.fragment())
live shared_source = @link?.source.value else no_source
live shared_sheet = reading.try_read(@shared_source)

pub live origin: Origin = if @shared_sheet is not none {
  :shared
} else if @own_sheet is not none {
  :own
} else {
  :made_up
}

pub live source = if @origin == :shared { @shared_source } else { @saved.value }
pub live sheet = @shared_sheet else @own_sheet else sample.read()
pub live sent_settings = if @origin == :shared { @link?.settings } else { none }
pub live is_link_broken = links.is_packed(router.fragment()) and @origin != :shared

// A link brings its own setting of the switch. A flip there isn't saved, and lasts until it's left.
var flip: Flip? = none
live flipped = if @flip is some(made) and made.link == @link { some(made.is_on) } else { none }
pub live is_flipped = @flipped is not none

task forget_flip {
  restart on @link

  @flip = none
}

pub live is_allowing = if @origin == :shared {
  @flipped else @sent_settings?.is_allowing else false
} else {
  @own_choice.value
}

pub live measure: Measure = if @is_allowing { :allowing } else { :as_written }

pub fn allow(is_on: Bool) {
  if @origin == :shared { @flip = Flip { link: @link, is_on } } else { @own_choice.set(is_on) }
}

// Saved text is someone's work, even if it can't be read as a table.
pub fn has_saved_other_than(other: Source) -> Bool {
  not @saved.value.text.is_blank() and @saved.value != other
}

pub fn leave_link() {
  if links.is_packed(router.fragment()) { router.push("#") }
}

pub fn forget() { plant(no_source, @is_allowing) }

// Saves new ratings, and the switch that goes with them. If that replaces others, it offers to
// bring them back.
pub action plant(next: Source, allows: Bool) {
  overlap if running

  (before, is_replacing) = (copy @saved.value, has_saved_other_than(next))
  changes_choice = allows != @own_choice.value
  @saved.set(next)
  if changes_choice { @own_choice.set(allows) }
  leave_link()
  if not is_replacing { return }
  if await undo.offer("Your earlier ratings were replaced.") {
    if changes_choice { @own_choice.set(not allows) }

    // If the ratings have changed again since, the newest get their own Undo.
    if @saved.value == next { @saved.set(before) } else { plant(before, @own_choice.value) }
  }
}
