// Ways to pass a tree on to the rest of the club.
import browser
import icons { Icon }
import widgets/menus
import widgets/toasts
import ./club
import ./harvest { Crop }
import ./labels { Trait }
import ./links { Settings }
import ./sawyer { sawyer }
import ./words

action copy_text(text: Text, success: Text) {
  skip if running

  if await Clipboard.write(text) {
    toasts.show(success, kind: :success)
  } else {
    toasts.show("This browser wouldn't copy it.", kind: :error)
  }
}

fn copy_link(settings: Settings) {
  page_address = "{window.location.origin}{window.location.pathname}"
  if club.origin == :made_up {
    return copy_text(page_address, "Copied a link to this page.")
  }

  source = links.without_notes(club.source)
    else return toasts.show("A link would garble the punctuation in these names.", kind: :error)

  copy_text(
    "{page_address}#{links.pack(source, settings)}",
    "Copied. Anyone with the link can see the names, ratings and DNF marks.",
  )
}

fn copy_baskets(work: sawyer) {
  var paragraphs = work.crops.map(crop => describe(crop, work.table.column_names))
  if work.measure == :allowing { paragraphs.push(words.allowance) }
  copy_text(paragraphs.join("\n\n"), "Copied the baskets.")
}

fn describe(crop: Crop, titles: [Text]) -> Text {
  "{crop.title()}: {crop.names.join(", ")}"
    + (crop.label.favorite.map(best => line_of(crop.subject.favorite, [best], titles)) else "")
    + line_of(crop.subject.higher, crop.label.higher, titles)
    + line_of(crop.subject.lower, crop.label.lower, titles)
}

fn line_of(heading: Str, traits: [Trait], titles: [Text]) -> Text {
  if traits.is_empty() { return "" }
  "\n{heading}: {traits.map(found => titles[found.book]).join("; ")}"
}

pub view ShareMenu(work: sawyer, settings: Settings) {
  <menus.Menu class="ghost" aria-label="Share">
    view label() {
      <Icon name={icons.share_2}/>
      <span class="wide-only">"Share"</span>
    }
    <menus.MenuItem on.click={copy_baskets(work)}>"Copy the baskets as text"</menus.MenuItem>
    <menus.MenuItem on.click={copy_link(settings)}>"Copy a link to these ratings"</menus.MenuItem>
  </menus.Menu>
}

// Says so when the address has, or was meant to have, someone's ratings in it.
pub view LinkNotice() {
  if club.origin != :shared and not club.is_link_broken { return }

  <p class="alert link-notice" class.warning={club.is_link_broken}>
    if club.is_link_broken {
      "The ratings in this link can't be read. It may have been cut short."
    } else {
      "These ratings came in a link. Any that you've pasted here are still saved."
    }
    <button class="link" on.click={club.leave_link()}>"Leave the link"</button>
  </p>
}
