// The switch that allows for harsh and generous raters. The browser keeps its owner's choice, but a
// link brings its own. A flip there isn't saved, and lasts until the link is left.
import storage
import ./club
import ./gaps { Measure }
import ./links { Link }

data Flip { link: Link?, is_on: Bool }

live saved = storage.slot("allowance", false)
pub live own_choice = @saved.value

// A flip names its link, so that the next one doesn't grow the wrong tree before it's forgotten.
var last_flip: Flip? = none

live choice_in_link = if @last_flip is some(flip) and flip.link == club.link {
  some(flip.is_on)
} else {
  none
}

task forget_flip {
  restart on club.link

  @last_flip = none
}

pub live is_on = if club.origin == :shared {
  @choice_in_link else club.sent_settings?.is_allowing else false
} else {
  @own_choice
}

pub live measure: Measure = if @is_on { :allowing } else { :as_written }

// Whether a link's settings put the switch where it is.
pub live is_as_sent = club.sent_settings is not none and @choice_in_link is none

pub fn flip_to(choice: Bool) {
  if club.origin == :shared {
    @last_flip = Flip { link: club.link, is_on: choice }
  } else {
    save(choice)
  }
}

pub fn save(choice: Bool) { @saved.set(choice) }
