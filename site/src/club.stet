// The club whose ratings the page is showing: one from a link, or else the one that's saved in this
// browser, or else the sample.
import router
import storage
import ./links
import ./reading { Source }
import ./sample

pub type Origin = shared | own | made_up

pub const no_source = Source { text: "" }

live saved = storage.slot("ratings", no_source)
pub live own_source = @saved.value

// Links get cut short and storage can be written by hand, so either may not be a table.
live own_sheet = reading.try_read(@own_source)
pub live link = links.unpack(router.fragment())
live shared_source = @link?.source.value else no_source
live shared_sheet = reading.try_read(@shared_source)

pub live origin: Origin = if @shared_sheet is not none {
  :shared
} else if @own_sheet is not none {
  :own
} else {
  :made_up
}

pub live source = if @origin == :shared { @shared_source } else { @own_source }
pub live sheet = @shared_sheet else @own_sheet else sample.read()
pub live sent_settings = if @origin == :shared { @link?.settings } else { none }
pub live is_link_broken = links.is_packed(router.fragment()) and @origin != :shared

pub fn save(next: Source) { @saved.set(next) }

pub fn leave_link() {
  if links.is_packed(router.fragment()) { router.push("#") }
}
